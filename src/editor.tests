import ./trial { corrected, trial, trial_csv }

const link = `{Brio | Height (cm) | 0}`

fn at_end_of(text: Str) -> Editor {
  var editor = Editor.new(Report.new(text, trial()))
  editor.move_to(text.size)
  editor
}

test "a figure, a mark, an accented letter or a line break goes in one stroke" {
  unit = each(link, prose.mark, "e\u{301}", "\r\n", "\n")
  var editor = at_end_of("a{unit}")
  editor.erase_back()
  expect editor.report.text == "a"
  editor.undo()
  editor.move_to(1)
  editor.erase_forward()
  expect editor.report.text == "a" and editor.cursor == 1
}

test "the cursor can't land inside a figure" {
  var editor = at_end_of("{link} cm")
  editor.move_to(3)
  expect editor.cursor == link.size and editor.figure_here()?.row == "Brio"
}

test "a new line matches the report's others" {
  var editor = at_end_of("a\r\nb")
  editor.insert("\nc\rd")
  expect editor.report.text == "a\r\nb\r\nc\r\nd"
}

test "undo takes back a word at a time, and leaves a reload alone" {
  var editor = at_end_of("")
  for letter in "so far".chars { editor.insert("{letter}") }
  editor.reload(corrected(trial_csv, "9.45", "9.5"))
  editor.undo()
  expect editor.report.text == "so " and editor.report.loaded.figure(0, 0, 2) == "9.50"
  editor.redo()
  expect editor.report.text == "so far"
}

type Step = words(Text) | brace(Bool) | figure | left | right | back | forward | undo | redo

test "any edits can be undone and redone" (start: Text, steps: List<Step>) {
  var editor = at_end_of(start)
  for step in steps {
    match step {
      :words(typed) => editor.insert(typed)
      :brace(opens) => editor.insert(if opens { `{a|` } else { `b|1}` })
      :figure => editor.insert(link)
      :left => editor.move_to(editor.previous_stop())
      :right => editor.move_to(editor.next_stop())
      :back => editor.erase_back()
      :forward => editor.erase_forward()
      :undo => editor.undo()
      :redo => editor.redo()
    }

    expect not figures.pieces(editor.report.text)
      .any(piece => piece.link is not none and piece.start < editor.cursor < piece.end)
  }

  (finished, count) = (copy editor.report.text, editor.done.size)
  for _ in 0..count { editor.undo() }
  expect editor.report.text == start
  for _ in 0..count { editor.redo() }
  expect editor.report.text == finished
}
