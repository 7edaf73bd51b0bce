// The browser's print dialog. It's behind a port, since a test can't see calls to Window.

pub port Printer {
  print()
}

pub data BrowserPrinter {}

pub BrowserPrinter is Printer {
  fn print(self) {
    claim Window.print called

    Window.print()
  }
}
