// The names that staff choose. Each is one word, so it can go into a reply as it is.

pub type GaugeName = Text where is_name(it)
pub type VillageName = Text where is_name(it)
pub type SeasonName = Text where is_name(it)
pub type StageName = Text where is_name(it)

// One village in one season. Its terms, its closing and its extension are saved under this.
pub type TermsId = (SeasonName, VillageName)

fn is_name(text: Str) -> Bool {
  1 <= text.size <= 64 and text.bytes.all(c => c is 'a'..='z' | '0'..='9' | '-')
}
