import widgets/dialog
import widgets/toasts
import widgets/tooltips
import ./desk
import ./form/stages { Stages }
import ./market_rules { MarketRules }
import ./printer { BrowserPrinter, Printer }
import ./rules/application { Application }
import ./rules/market
import ./rules/sample
import ./sitting
import ./stall/figure { StallFigure }

with Printer = BrowserPrinter {}

// An application is never replaced unless the person has agreed to that.
claim before desk.begin(_, _) { dialog.confirm returned true }

// Nor is it put under another farm's name until they've been asked.
claim before desk.rename_farm(_, _) { dialog.confirm returned false }

view Page() {
  <div class="page light">
    <header>
      <h1>"Who Grew It"</h1>
      <p>
        <span class="kicker">{market.name}</span> <i>
          "A vendor's application, traced to the source"
        </i>
      </p>
      <div class="row end">
        <button class="ghost small" on.click={sitting.start_over(sample.orchard())}>
          "Load the example"
        </button>
        <button class="small" on.click={sitting.start_over(Application())}>
          "New application"
        </button>
      </div>
    </header>
    if desk.is_unreadable {
      <p class="alert warning" role="alert">
        "The saved application couldn't be read, so this is the example."
      </p>
    }
    <main>
      <Stages key={sitting.number}/>
      <StallFigure/>
    </main>
    <MarketRules/>
    <dialog.ConfirmDialog/>
    <toasts.ToastList/>
    <tooltips.Tooltips/>
  </div>
}
