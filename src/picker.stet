// The dialog that inserts a figure.
import extra/term_ui as ui
import extra/tui { Style }
import ./amount { Places }
import ./completion { Choices }
import ./editor { Editor }
import ./figures { Link }

// `places` is set once the author has chosen some.
pub type Picker {
  query: Text = "",
  choices: Frozen<Choices>,
  selected: Size = 0,
  places: Places? = none,
}

const columns = [
  ui.TableColumn { title: "Row" },
  ui.TableColumn { title: "Column" },
  ui.TableColumn { title: "Figure", width: :fixed(14), align: :right },
]

pub fn Picker.new(editor: Editor, query: Str = "") -> Picker {
  report = editor.report
  before_cursor = report.prose.text[..editor.prose_cursor()]
  Picker { query, choices: Frozen.of(completion.choices(query, before_cursor, report.loaded)) }
}

fn Picker.choice(self, at: Size) -> Link? {
  link = try @choices.get(at)
  Link { ..link, places: @places else link.places }
}

fn Picker.add_places(edit self, extra: Int) {
  link = @choice(@selected) else return
  @places = Places.of(link.places + extra) else return
}

// Returns true when the dialog is finished with.
pub fn Picker.show(edit self, edit editor: Editor) -> Bool {
  var is_finished = false
  ui.intercept_keys(event => {
    match event {
      :key(:left, :plain) => @add_places(-1)
      :key(:right, :plain) => @add_places(1)
      :key(:escape, _) | :key(:char('c'), :ctrl) => is_finished = true
      :key(:enter | :tab, :plain) => if @choice(@selected) is some(link) {
        editor.insert(link.markup())
        is_finished = true
      }
      else => return false
    }

    true
  })

  ui.dialog("figure", "Insert a figure", width: :percent(80), height: :percent(60), () => {
    var query = copy @query
    _ = ui.text_input(
      "query",
      edit query,
      placeholder: "Type part of a variety and a measure, or A vs B, or A % of B",
    )
    if query != @query {
      self = Picker { ..Picker.new(editor, query), places: @places }
    }

    @selected = ui.table_list(
      "choices",
      columns,
      @choices.count(),
      @selected,
      takes_focus: false,
      (at, column) => {
        link = @choice(at) else panic("the list has a row for each choice")
        match column {
          0 => ui.label(link.row)
          1 => ui.label(link.column)
          else => ui.label(link.shown(editor.report.loaded), align: :right)
        }
      },
    )

    ui.label("Enter insert  ↑↓ choose  ←→ decimal places  Esc cancel", style: Style { dim: true })
  })

  is_finished
}
