import widgets/toasts
import widgets/tooltips
import ./form/stages { Stages }
import ./market_rules { MarketRules }
import ./rules/market
import ./stall/figure { StallFigure }

view Page() {
  <div class="page light">
    <header>
      <h1>"Who Grew It"</h1>
      <p><span class="kicker">{market.name}</span> <i>"Every product, traced to its source"</i></p>
    </header>
    <main>
      <Stages/>
      <StallFigure/>
    </main>
    <MarketRules/>
    <toasts.ToastList/>
    <tooltips.Tooltips/>
  </div>
}
