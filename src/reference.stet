// Two dialogs to look things up in: the loaded table, and the help.
import extra/term_ui as ui
import extra/tui { Style }
import ./results { Results }

pub data TablePosition { row: Size = 0, first_column: Size = 0 }

const name_width = 20
const value_width = 17

const help_text = """
  Tab      insert a figure       ^N ^P    next, previous on the list
  ^R       reload the results    ^T       see the results
  ^Z ^Y    undo, redo            ^S ^Q    save, quit
  ^D       dismiss an uncheckable sentence, or take that back

  Claims that are checked
    A outyielded B               A was outyielded by B
    A yielded more than B        A had higher (lower) protein than B and C
    A was taller than the mean   A was shorter than all the others
    A headed earlier (later) than B
    A was similar in yield to B  A and B had similar yields
    A had the highest (lowest) yield
    A was the tallest (shortest, earliest, latest)
    A was among the highest yielding
    A did not outyield B         A outyielded B but not C
    A outyielded the control     A was taller than the controls

  Margins, typed or linked, are checked too
    A outyielded B by 0.4 t/ha (5%)    A was at least 7 cm taller than B
    A outyielded B by 5% (0.4 t/ha)
    In the list that Tab opens, type A vs B, A % vs B or A % of controls

  A difference has to meet the threshold, and so does the lead of the highest. "Among the highest" means that no variety is higher by that much.

  A margin has to be right to the places that it shows, for each pair. Give it in the column's unit, in days for dates, or in %. In a column of percents, write "points". A control's name ends in (C), (control) or (check).

  A claim is uncheckable if a result is missing, or if its clause has a word that the editor doesn't know. Put other remarks before it, as in "In Norfolk, A outyielded B", or in a sentence of their own. Everyday comparisons, such as "beat" and "best", are uncheckable too.

  If it's a false alarm, ^D dismisses the sentence. It's dimmed, gets the mark ⊘ and leaves the list. A false claim, a broken link or a missing result is listed even so.
  """

pub fn show_help() { ui.scroll("help", () => ui.text(help_text)) }

// The names stay put, while Left and Right move through the other columns.
pub fn show_table(edit position: TablePosition, loaded: Results) {
  if ui.is_pressed(:left, help: "earlier columns") {
    position.first_column = max(position.first_column - 1, 0)
  }

  if ui.is_pressed(:right, help: "later columns") { position.first_column += 1 }
  position.first_column = min(position.first_column, loaded.columns.size - 1)

  first = position.first_column
  ui.with_size((width, _) => {
    in_view = loaded.columns[first..].first_items(max((width - name_width) / (value_width + 1), 1))
    var headings: List<ui.TableColumn> = [ui.TableColumn { title: "", width: :fixed(name_width) }]
    for column in in_view {
      headings.push(ui.TableColumn {
        title: column.name,
        width: :fixed(value_width),
        align: :right,
      })
    }

    position.row = ui.table_list(
      "results",
      headings,
      loaded.rows.size,
      position.row,
      (row, column) => {
        // The rows that don't compete for "highest" are set apart.
        style = Style { color: if loaded.rows[row].role is :variety { :usual } else { :cyan } }
        if column == 0 {
          ui.label(loaded.rows[row].name, style: style)
        } else {
          ui.label(loaded.unrounded(row, first + column - 1) else "-", style: style, align: :right)
        }
      },
    )
  })
}
