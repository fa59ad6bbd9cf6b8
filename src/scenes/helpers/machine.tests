// Runs the real main, with the operator's files, on a simulated disk, network and clock.
import json { Json }
import server/scenarios { peer_address, run_command, write_file }
import /src/main
import /src/samples

pub const command = "--outlets outlets.json --spelling arabic.json"
pub const saving = "{command} --state saved"

// An outlet in the operator's file. A field that's none is left out.
pub data Listing is Json { url: Text, rank: Int, max_fetches: Int?, stock_bodies: List<Text>? }

pub type Listed = (Text, Listing)

pub fn wam(rank: Int = 1, max_fetches: Int? = none, stock_bodies: List<Text>? = none) -> Listed {
  ("wam", Listing { url: peer_address("wam"), rank, max_fetches, stock_bodies })
}

pub fn gulf(rank: Int = 2, max_fetches: Int? = none, stock_bodies: List<Text>? = none) -> Listed {
  ("gulf", Listing { url: peer_address("gulf"), rank, max_fetches, stock_bodies })
}

pub fn outlets_file(listed: List<Listed>) -> Text { json.encode(Map.of_pairs(listed)) }

pub fn write_outlets(listed: List<Listed>) { write_file("outlets.json", outlets_file(listed)) }

// Runs the scene on a machine that has the program and the operator's two files.
pub fn with_outlets(scene: fn()) {
  listings = outlets_file([wam(max_fetches: 2), gulf(max_fetches: 3)])
  files: [(Str, [u8])] = [("outlets.json", listings), ("arabic.json", samples.arabic_table)]
  scenarios.run(main.main, autostart: false, files: files, scene)
}

// The output of a run that has to go well.
pub fn output_of(arguments: Str, lines: [Text] = []) -> Text {
  run = run_command(arguments, input: lines.join(""))
  expect run.exit_code == 0 and run.stderr == ""
  run.stdout
}
