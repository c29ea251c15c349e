// A whole party, as the part of a link that follows the "#".
import codec
import json
import ./party { Party }

pub fn write(party: Party) -> Text { codec.base64_url(json.encode(party)) }

// Reading JSON tests each type's rules, so a link can't hold a party that the page couldn't make.
pub fn read(fragment: Str) -> Party? {
  bytes = try codec.from_base64_exact(fragment, codec.base64_url_safe)
  json.try_decode<Party>(try bytes.utf8())
}
