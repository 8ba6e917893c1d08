// These tests run the real main on a fake terminal. Time is simulated, so waiting takes no time.
import sockets { FakeSignals }
import system { FakeDisk, FakeEnv, FakeLog, FakeStdin, FakeStdout }
import unix { FakeStderr, FakeTerminal }
import ./trial { corrected_csv, demo_csv, small_csv, trial_disk, unreadable_csv }

with Env = FakeEnv { vars: Map(), arguments: ["report.txt", "results.csv"] },
  Fs, Disk, FileInfo, FileControl = trial_disk(),
  Log = FakeLog.new(),
  Signals = FakeSignals.new(),
  Stderr = FakeStderr {},
  Stdin = FakeStdin { input: [], stays_open: true },
  Stdout, Console = FakeStdout.new(),
  Terminal = FakeTerminal.new()

fn has_logged(text: Str) -> Bool { Log.lines.any(line => line.contains(text)) }

// Returns the exit code of --print.
fn run_print(text: Str, csv: Str) -> u8 {
  run_as_written()
  Env.arguments.push("--print")
  Fs.files["results.csv"] = copy csv.bytes
  Fs.files["report.txt"] = copy text.bytes
  main()
}

test "a new report is written and saved, and the terminal is put back" {
  run_as_written()  // If a key were lost, the program would rightly keep running.
  Stdin.after(1s, "Hello\x13\x11")
  expect main() == 0 and Terminal.mode is :normal
  expect Fs.files["report.txt"] == "Hello"
}

test "a signal saves the work" {
  run_as_written()
  Stdin.after(1s, "Hello")
  Signals.after(2s, each(:term, :hup))
  _ = main()
  expect Terminal.mode is :normal and Fs.files["report.txt"] == "Hello"
}

test "work that can't be saved anywhere is printed" {
  run_as_written()
  Fs.free_bytes = 0
  Stdin.after(1s, "Hello")
  Signals.after(2s, :term)
  _ = main()
  expect Stdout.out.ends_with("Hello\n") and has_logged("printed above")
}

test "a report that isn't text is left alone" {
  run_as_written()
  Fs.files["report.txt"] = [0xff]
  expect main() == 2 and has_logged("can't read the report") and Fs.files["report.txt"] == [0xff]
}

test "the editor won't start without results that it can use" {
  run_as_written()
  Fs.files["results.csv"] = []
  expect main() == 2 and has_logged("can't use the results: it's empty")
}

test "the results can't be the report" {
  run_as_written()
  Env.arguments = ["results.csv", "./results.csv"]
  expect main() == 2 and has_logged("different files")
}

test "the editor says so if there's no terminal" {
  run_as_written()
  Terminal.attached = false
  expect main() == 2 and has_logged("can't use the terminal")
}

test "--print writes the finished text, and says by its exit code whether it all passes" {
  run_as_written()
  Env.arguments.push("--print")
  expect main() == 2 and has_logged("can't read the report")

  Fs.files["report.txt"] =
    copy "\u{feff}Brio  (\{Brio | Height (cm) | 0}) was the tallest.\r\n".bytes
  expect main() == 0 and Stdout.out == "\u{feff}Brio  (95) was the tallest.\r\n"

  Fs.files["report.txt"] = copy "Cora was the tallest. Cora had the lowest protein.".bytes
  expect main() == 1 and Stderr.bytes.contains("not true: Cora was the tallest.")
  expect Stderr.bytes.contains("Cora has no result.")
}

test "--print doesn't pass a sentence whose results have gone, or that it only half reads" {
  run_as_written()
  Env.arguments.push("--print")
  Fs.files["results.csv"] = copy "Variety,Yield\nAvalon,9.9\nBrio,9.4\nDunlin,8.7\nLSD,0.35".bytes
  sentence = each(
    "101 had the highest protein.",
    "Avalon outyielded Brio (and Cora, 9.3 t/ha).",
    "Avalon outyielded Brio, and Dunlin did the same.",
  )
  Fs.files["report.txt"] = copy sentence.bytes
  expect main() == 1 and Stderr.bytes.contains("uncheckable: {sentence}")
}

const demo_correction: Str = embed "../demo/corrected.csv"

test "the example in README.md prints what it shows" {
  text = "Avalon (\{Avalon | Yield (t/ha) | 1} t/ha) outyielded Brio.\n"
  if each(true, false) {
    expect run_print(text, demo_csv) == 0 and Stderr.bytes.is_empty()
    expect Stdout.out == "Avalon (9.9 t/ha) outyielded Brio.\n"
  } else {
    expect run_print(text, demo_correction) == 1
    expect Stdout.out == "Avalon (9.8 t/ha) outyielded Brio.\n"
    expect Stderr.bytes == """
      not true: Avalon (9.8 t/ha) outyielded Brio.
        ✗ Yield (t/ha): Avalon higher than Brio (C)? Avalon 9.764, Brio (C) 9.417: gap 0.347, threshold 0.35.

      """
  }
}

test "--print reads a table with bars or tabs, a Genotype column and an HSD" {
  separator = each("|", "\t")
  (threshold, exit_code) = each(("0.45", 1), ("0.445", 0))
  csv = """
    Breeder|Genotype|Yield (t/ha)
    North|Avalon|9.862
    South|Brio|9.417
    |HSD|{threshold}
    """
  text = `Avalon ({Avalon | Yield (t/ha) | 2} t/ha) outyielded Brio.`
  printed = "Avalon (9.86 t/ha) outyielded Brio."
  expect run_print(text, csv.replace("|", separator)) == exit_code and Stdout.out == printed
  expect Stderr.bytes.contains("not true: {printed}") == (exit_code == 1)
  expect not Stderr.bytes.contains("warning")
}

test "--print warns of each cell that can't be read, and still passes" {
  expect run_print("Avalon outyielded Brio.", unreadable_csv()) == 0
  expect Stderr.bytes == """
    warning: Cora, Height (cm): “81.7a” can't be read, so it counts as missing.
    warning: Dunlin, Protein (%): “high” can't be read, so it counts as missing.

    """
}

test "--print writes a broken link as it is, and lists it" {
  text = each(
    `Avalon yielded {Avalon | Yield (t/ha)} t/ha.`,
    `Avalon yielded {Avalon | Yield (t/ha) | 7} t/ha.`,
    `Avalon yielded {Avalon | Yield (t/ha) | 1 t/ha.`,
    `Avalon yielded Avalon | Yield (t/ha) | 1} t/ha.`,
    "Avalon yielded \{Avalon | Yield\n(t/ha) | 1} t/ha.",
  )
  expect run_print(text, small_csv) == 1 and Stdout.out == text
  expect Stderr.bytes.contains("uncheckable: {text.replace("\n", " ")}\n  ? A link is broken")
}

test "braces or bars by themselves aren't a broken link" {
  (text, printed) = each(
    (
      `Seed was treated {see note}. Avalon yielded {Avalon | Yield (t/ha) | 1} t/ha.`,
      `Seed was treated {see note}. Avalon yielded 9.9 t/ha.`,
    ),
    (`| Avalon | {Avalon | Yield (t/ha) | 1} |`, "| Avalon | 9.9 |"),
  )
  expect run_print(text, small_csv) == 0 and Stdout.out == printed
}

test "--print leaves the marks out, and doesn't take them for broken links" {
  (text, printed) = each(
    (`| It rained.{dismissed} | {Avalon | Yield (t/ha) | 1} |`, "| It rained. | 9.9 |"),
    (`It gave {Avalon{dismissed} | Yield (t/ha) | 1}.`, "It gave 9.9."),
  )
  expect run_print(text, small_csv) == 0 and Stdout.out == printed
}

test "--print doesn't report a dismissed sentence" {
  second = each("", `{dismissed}`)
  exit_code = run_print(
    `Disease pressure was lower than in 2025.{dismissed} Avalon outyielded Brio. Avalon ({Avalon | Yield (t/ha) | 1} t/ha) will be tested again later this year.`
      + second,
    small_csv,
  )
  last = "Avalon (9.9 t/ha) will be tested again later this year."
  expect Stdout.out == "Disease pressure was lower than in 2025. Avalon outyielded Brio. {last}"
  if second.is_empty() {
    expect exit_code == 1 and Stderr.bytes.starts_with("uncheckable: {last}\n")
    expect not Stderr.bytes.contains("Disease")
  } else {
    expect exit_code == 0 and Stderr.bytes.is_empty()
  }
}

test "no mark makes --print pass a false claim or a broken link" {
  text = each("Cora outyielded Avalon.", `Avalon yielded {Avalon | Yield (t/ha)} t/ha.`)
  expect run_print(text + `{dismissed}`, small_csv) == 1 and Stdout.out == text
  expect Stderr.bytes.contains(text)
}

test "no mark makes --print pass a missing figure" {
  text =
    `Avalon ({Avalon | Yield (t/ha) | 1} t/ha) will be tested again later this year.{dismissed}`
  expect run_print(text, corrected_csv(small_csv, "9.862", "NA")) == 1
  expect Stderr.bytes.contains("uncheckable: Avalon ([missing] t/ha) will be")
}

test "no mark makes --print pass a claim that has lost a result or its threshold" {
  sentence = "Avalon outyielded Brio, although disease pressure was lower than in 2025."
  (csv, exit_code) = each(
    (small_csv, 0),
    (corrected_csv(small_csv, "9.862", "NA"), 1),
    (corrected_csv(small_csv, "9.417", "NA"), 1),
    (corrected_csv(small_csv, "0.35", "NA"), 1),
    (corrected_csv(small_csv, "8.9", "NA"), 0),
    (corrected_csv(small_csv, "88.3", "NA"), 0),
  )
  expect run_print(sentence + `{dismissed}`, csv) == exit_code
  expect Stderr.bytes.contains("uncheckable: {sentence}") == (exit_code == 1)
}

test "a mark hides a claim whose column has gone, unless it has a figure from that column" {
  (figure, exit_code) = each(("", 0), (` ({Brio (C) | Protein (%) | 1}%)`, 1))
  text = "Brio{figure} had more protein than Avalon.\{dismissed}"
  expect run_print(text, corrected_csv(demo_csv, "Protein (%)", "Oil (%)")) == exit_code
  expect Stderr.bytes.contains("uncheckable: Brio") == (exit_code == 1)
}
