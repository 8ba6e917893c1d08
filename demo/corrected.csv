Variety,Yield (t/ha),Height (cm),Heading,Protein (%)
Avalon,9.764,88.3,2026-06-02,11.24
Brio (C),9.417,95.0,2026-06-06,12.41
Cora,9.288,81.7,2026-06-03,NA
Dunlin,8.703,90.3,2026-06-09,11.52
Trial mean,9.293,88.825,2026-06-05,11.723
LSD (5%),0.35,3.8,2,0.45
