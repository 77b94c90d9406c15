// Helpers for the tests that run the real main on a simulated machine, and save in its folder
// "out".
import codec
import io
import sha256
import server/scenarios { CommandResult, main_host, read_file, write_file }
import ./main
import ./model { Rows }

pub fn with_tool(steps: fn()) {
  scenarios.run(
    main.main,
    autostart: false,
    files: [
      ("cross.txt", "cmc\nmkm\ncmc\n"),
      ("typo.txt", "rg\nbx\n"),
      ("night.txt", "kk\nkk\n"),
      (
        "sky.txt",
        "kkkkkkkk\nkkykkkkk\nkkkkkkyk\nkkkkkkkk\nkykkkkkk\nkkkkkkkk\nkkkkykkk\nkkkkkkkk\n",
      ),
      ("out/plan.txt", "Monday"),
    ],
    steps,
  )
}

pub fn write_hut_and_flag() {
  write_file("hut.txt", "ccrcc\ncrrrc\nrrrrr\ncybyc\nggggg\n")
  write_file("art/flag.txt", "kyyyc\nkyrrc\nkyyyc\nkcccc\nggggg\n")
}

pub const own_drawing = "my own drawing\n"

pub fn put_drawing(name: Str) { write_file("out/{name}", own_drawing) }

pub fn sets_option(sets: Int?) -> Text { sets.map(count => "--sets {count}") else "" }

pub fn mosaic_letters(rows: Rows) -> List<u8> {
  rows.map(row => row.map(bits => ".cmbygrk"[bits]) + ['\n']).flatten()
}

pub fn refusal(exit_code: u8, message: Str) -> CommandResult {
  CommandResult { exit_code, stderr: "panes: {message}\n" }
}

pub fn not_a_sheet(name: Str) -> CommandResult {
  refusal(3, "{name} isn't a puzzle's sheet. Move it, or choose another folder")
}

pub fn not_this_run(name: Str) -> CommandResult {
  refusal(
    3,
    "{name} is from another puzzle or class, or has been edited. Give the seed and options that made it, or save the spares in a new folder",
  )
}

pub fn spares_summary(made: Str) -> CommandResult {
  CommandResult { stdout: "Made {made}\nSaved in out: spares.svg\n" }
}

// These lists are a second opinion on the program's own, so they share nothing with it.
pub const single_puzzle_names: List<Text> = [
  "cards-1.svg", "cards-2.svg", "cards-3.svg", "cards-4.svg", "cards-5.svg", "target.svg",
  "key.svg",
]

// The first and the last of each kind.
pub const class_only_names: List<Text> = [
  "cards-6.svg", "cards-70.svg", "target-1.svg", "target-16.svg", "key-1.svg", "key-16.svg",
  "answers.svg",
]

pub fn any_run_names() -> List<Text> {
  List.filled_by(70, index => "cards-{index + 1}.svg")
    + List.filled_by(16, index => "target-{index + 1}.svg")
    + List.filled_by(16, index => "key-{index + 1}.svg")
    + ["target.svg", "key.svg", "answers.svg", "spares.svg"]
}

pub fn saved_sheet(name: Str) -> Text { read_file("out/{name}") else panic("no such sheet") }

// Whatever has a sheet's name, even if it's a drawing of my own.
pub fn saved_sheets() -> List<Text> { any_run_names().filter_map(name => read_file("out/{name}")) }

pub fn saved_digest() -> Text { codec.hex(sha256.sha256(saved_sheets().join(""))) }

pub fn names_in(folder: Str) -> List<Text> {
  main_host().run_function(() => io.list_names("./{folder}"))
}
