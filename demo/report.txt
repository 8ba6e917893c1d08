Winter wheat variety trial, 2026

Avalon had the highest yield, at {Avalon | Yield (t/ha) | 1} t/ha. Brio ({Brio (C) | Yield (t/ha) | 1} t/ha) was similar in yield to Cora ({Cora | Yield (t/ha) | 1} t/ha) and outyielded Dunlin. The trial averaged {Trial mean | Yield (t/ha) | 1} t/ha, with an LSD of {LSD (5%) | Yield (t/ha) | 2} t/ha.

Avalon headed on {Avalon | Heading | 0} and was earlier than Brio but not Cora. Cora was the shortest variety ({Cora | Height (cm) | 0} cm). Brio had the highest protein, at {Brio (C) | Protein (%) | 1}%.

Avalon outyielded the control by {Avalon vs controls | Yield (t/ha) | 2} t/ha ({Avalon % vs controls | Yield (t/ha) | 1}%). It gave {Avalon % of controls | Yield (t/ha) | 0}% of the control's yield. Avalon outyielded Dunlin by 1.2 t/ha. The control was 7 cm taller than Avalon.
