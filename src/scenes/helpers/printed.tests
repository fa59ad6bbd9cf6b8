// Reads the updates that the worker has printed.
import json
import server/scenarios { HostProcess, becomes_true }
import /src/messages { Published, Story }

pub fn updates(output: Str) -> List<Published> {
  output.lines().map(line => json.decode<Published>(line))
}

// The update as "STORY: LEAD xARTICLES", with a "!" if it's urgent.
fn describe(update: Published) -> Text {
  match update {
    :story(it) => "{it.story}: {it.id} x{it.articles}{if it.urgent { "!" } else { "" }}"
    :removed(it) => "{it.story}: removed{if it.urgent { "!" } else { "" }}"
  }
}

pub fn summary(output: Str) -> List<Text> { updates(output).map(describe) }

// Each update's description, with its headline.
pub fn headlined(output: Str) -> List<(Text, Text)> {
  updates(output).map(update => {
    (describe(update), if update is :story(it) { copy it.headline } else { "" })
  })
}

pub fn prints_within(process: HostProcess, time: Duration, expected: List<Text>) -> Bool {
  becomes_true(time, () => summary(process.stdout()) == expected)
}

// The stories that a reader of these updates is left with.
pub fn page_after(output: Str) -> List<Story> {
  var page = Map<Int, Story>()
  for update in updates(output) {
    match update {
      :story(it) => page[it.story] = it
      :removed(it) => expect page.swap_remove(it.story) is not none
    }
  }

  page.values()
}
