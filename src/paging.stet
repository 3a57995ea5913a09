// How many items a list's `limit` may ask for, and how many it gets without one.

pub type PageSize = Int where 1 <= it <= 200

pub const usual_page_size = 50
