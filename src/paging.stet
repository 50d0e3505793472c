// What the routes that send a list in pages have in common.
import json { Json }
import server/store

pub type PageSize = Int where 1 <= it <= 500

pub const usual_size = 100

// `next` is the `cursor` that asks for the following page.
pub data Page<Item: Owned> { items: List<Item>, next: Text? }
pub Page<Item: Json + Owned> is Json { writes_null = true }

pub fn reply<Item: Owned>(take page: store.Page<Item>) -> Page<Item> {
  Page { items: page.items, next: page.next }
}
