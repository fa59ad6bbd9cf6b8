// Data that the tests of several modules share.
import json
import ./spelling { Spelling }

pub const arabic_table: [u8] = embed "../example/arabic.json"

pub fn arabic() -> Spelling { Spelling(json.decode<spelling.Table>(arabic_table)) }
