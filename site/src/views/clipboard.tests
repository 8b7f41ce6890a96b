// A test's tab never refuses to copy, so this is tested without a page.
test "if the browser refuses to copy, the notice suggests a download" {
  Clipboard.write.answer_next(false)
  expect copy_checklist("# Checklist")
    == Notice { text: "This browser wouldn't copy it. Try a download instead.", kind: :error }
}
