// The lines that a feed sends.
import json
import server/scenarios { peer_address }
import /src/samples { paywall }

fn notice(kind: Str, outlet: Str, id: Str) -> json.Writer {
  json.object().put("type", kind).put("outlet", outlet).put("id", id)
}

// An article that the fake outlets will serve as `report`, after the delay.
pub fn announce(
  outlet: Str,
  id: Str,
  report: Str,
  delay: Duration = 0s,
  headline: Str = "خبر",
) -> Text {
  url = "{peer_address(outlet)}/{id}/{report}/{delay.ms()}"
  notice("article", outlet, id).put("url", url).put("headline", headline).finish() + "\n"
}

// An article that comes with its body.
pub fn carry(outlet: Str, id: Str, body: Str, headline: Str = "خبر") -> Text {
  url = "{peer_address(outlet)}/{id}"
  notice("article", outlet, id).put("url", url).put("headline", headline).put("body", body).finish()
    + "\n"
}

pub fn paid(id: Str, headline: Str) -> Text { carry("gulf", id, paywall, headline) }

// Gives one of wam's notices a url at gulf.
pub fn with_outside_url(line: Str) -> Text {
  line.replace(peer_address("wam"), peer_address("gulf"))
}

pub fn retract(outlet: Str, id: Str) -> Text { notice("retraction", outlet, id).finish() + "\n" }

pub fn correct(outlet: Str, id: Str, headline: Str) -> Text {
  notice("correction", outlet, id).put("headline", headline).finish() + "\n"
}
