// The made-up draft that comes with the page.
pub const source: Str = embed "hd-4120.txt"
