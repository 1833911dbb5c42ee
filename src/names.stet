// The names that staff choose. Each is one word, so it can go into a reply as it is.

pub type GaugeName = Text where is_name(it)
pub type VillageName = Text where is_name(it)
pub type SeasonName = Text where is_name(it)
pub type StageName = Text where is_name(it)

// What a set of terms is saved under.
pub type PolicyId = (SeasonName, VillageName)

fn is_name(text: Str) -> Bool {
  1 <= text.size <= 64 and text.bytes.all(c => c is 'a'..='z' | '0'..='9' | '-')
}
