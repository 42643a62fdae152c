// Both servers may send a list in pages.
import json

// Any `next` but null means that there's another page, whatever its type.
pub fn has_another_page(next: json.Tree?) -> Bool { next is not (none | some(:null)) }
