// The one place where the page saves a file.
import browser

// A browser drops a file without a word if the disk can't take its name. Most take 255 bytes, of
// which the browser needs some for endings such as " (2)" and ".crdownload".
pub const longest_name = 200

pub fn save(text: Str, name: Str) {
  proved require name.size <= longest_name

  Files.download(File([text], name))
}
