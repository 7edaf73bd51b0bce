import widgets/tooltips
import ./form/trails { Trails }
import ./market_rules { MarketRules }
import ./rules/market
import ./stall/figure { StallFigure }

view Page() {
  <div class="page light">
    <header>
      <h1>"Who Grew It"</h1>
      <p><span class="kicker">{market.name}</span> <i>"Every product, traced to its source"</i></p>
    </header>
    <main>
      <div><Trails/></div>
      <StallFigure/>
    </main>
    <MarketRules/>
    <tooltips.Tooltips/>
  </div>
}
