// Every list is sent a page at a time. A page's `next` is the `cursor` of the one after it.
import json { Json }
import server/http

pub type PageSize = Int where 1 <= it <= 1_000

pub data Paging is http.Query { cursor: Text = "", limit: PageSize = 100 }

pub data Listing<T> { items: List<T>, next: Text? }
pub Listing<T: Json> is Json { writes_null = true }
