// The clipboard, behind a port so that a test can have it refuse.

pub port Copier {
  copy_text(text: Str) within 10s -> copied | refused
}

pub data BrowserClipboard {}

pub BrowserClipboard is Copier {
  fn copy_text(self, text: Str) -> Copier.copy_text {
    if await Clipboard.write(text) { :copied } else { :refused }
  }
}
