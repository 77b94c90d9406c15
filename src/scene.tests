// Helpers for the tests that run the real main on a simulated machine, and save in its folder
// "out".
import io
import server/scenarios { CommandResult, main_host, read_file }
import ./main
import ./model { Rows }

pub fn with_tool(steps: fn()) {
  scenarios.run(
    main.main,
    autostart: false,
    files: [
      ("cross.txt", "cmc\nmkm\ncmc\n"),
      ("typo.txt", "rg\nbx\n"),
      ("night.txt", "kk\nkk\n"),
      (
        "sky.txt",
        "kkkkkkkk\nkkykkkkk\nkkkkkkyk\nkkkkkkkk\nkykkkkkk\nkkkkkkkk\nkkkkykkk\nkkkkkkkk\n",
      ),
      ("out/plan.txt", "Monday"),
    ],
    steps,
  )
}

pub fn mosaic_letters(rows: Rows) -> List<u8> {
  rows.map(row => row.map(bits => ".cmbygrk"[bits]) + ['\n']).flatten()
}

pub fn refusal(exit_code: u8, message: Str) -> CommandResult {
  CommandResult { exit_code, stderr: "panes: {message}\n" }
}

pub fn not_this_run(name: Str) -> CommandResult {
  refusal(
    3,
    "{name} is from another puzzle or class, or has been edited. Give the seed and options that made it, or save the spares in a new folder",
  )
}

pub fn spares_summary(made: Str) -> CommandResult {
  CommandResult { stdout: "Made {made}\nSaved in out: spares.svg\n" }
}

// These lists are a second opinion on the program's own, so they share nothing with it.
pub const sheet_names = ["cards-1", "cards-2", "cards-3", "cards-4", "cards-5", "target", "key"]

pub const class_only_names = [
  "cards-6", "cards-70", "target-1", "target-16", "key-1", "key-16", "answers",
]

pub fn any_run_names() -> List<Text> {
  List.filled_by(70, index => "cards-{index + 1}")
    + List.filled_by(16, index => "target-{index + 1}")
    + List.filled_by(16, index => "key-{index + 1}")
    + ["target", "key", "answers", "spares"]
}

pub fn saved_sheets() -> List<Text> {
  any_run_names().filter_map(name => read_file("out/{name}.svg"))
}

pub fn names_in(folder: Str) -> List<Text> {
  main_host().run_function(() => io.list_names("./{folder}"))
}
