// The one place where the page saves a file.
import browser

// A browser drops a file without a word if the disk can't take its name. Most take 255 bytes, of
// which the browser needs some for endings such as " (2)" and ".crdownload".
const longest_name = 200

// Every name leaves room for this, so that one product's files are both whole or both cut.
const longest_extension = ".csv"

// A name that can be saved. The extension begins with its dot.
pub fn file_name(stem: Str, extension: Str) -> Text {
  require extension.size <= longest_extension.size
  claim result.size <= longest_name

  if stem.size + longest_extension.size <= longest_name { return "{stem}{extension}" }

  // Without the “etc”, a name that's cut short would pass for a simpler product's.
  ending = "-etc{extension}"
  "{stem.first_bytes(longest_name - ending.size)}{ending}"
}

pub fn save(text: Str, name: Str) {
  proved require name.size <= longest_name

  Files.download(File([text], name))
}
