// How activities' names and reasons' words are compared and put in order.
import text_search
import unicode

// A name without what a reader wouldn't notice: capitals, extra spaces and invisible characters.
// The keys of `skips_by_name` are saved in this form.
pub fn as_read(name: Str) -> Text {
  var visible = ""
  for char in name.chars {
    if not unicode.is_default_ignorable(char) { visible.push_char(char) }
  }

  unicode.name_key(unicode.words(visible).join(" "))
}

// For alphabetical order, in which an accent doesn't send a word to the end. It breaks the ties in
// Why and among the old favorites.
pub fn spelling(name: Str) -> Text { text_search.fold(as_read(name)) }

// For the order of `activities.cards`, which every other list of activities starts from. Unlike
// `spelling`, it ignores only capitals, so " Zoo" comes first and "Éclairs" last. Using `spelling`
// in its place would move the child's pictures.
pub fn lowercase(name: Str) -> Text { unicode.lower(name) }
