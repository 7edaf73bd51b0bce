import ./rules/market

pub view MarketRules() {
  <footer>
    <h2 class="kicker">"The market's rules"</h2>
    <ol>
      <Rule title="Sell what you grow.">
        "A crop is yours if you tend it, on land that you own or lease. You may buy in up to "
        "{market.top_up_limit}% of it, not counting what you list separately as bought in. Any "
        "more, and all that you buy of it is resale, in every product that uses it."
      </Rule>
      <Rule title="Every source counts.">
        "A blend's sales divide by its crops and herds, leaving out pantry goods, and what's bought "
        "is rounded up to a dollar. If one source isn't allowed, nor is the product."
      </Rule>
      <Rule title="Keep your batch apart.">
        "A mill, a creamery or any other business may do the work, as long as it keeps your "
        "batch apart. A pooled batch is resale. It's only allowed if your part of it is, "
        "and the processor can name every farm in the pool, all within {market.radius} miles."
      </Rule>
      <Rule title="Resale stops at {market.resale_limit}%.">
        "That's of the stall's expected sales, counting all that's listed. Resale is on hold while "
        "unfinished trails could still take the stall over."
      </Rule>
      <Rule title="Resale has a name on it.">
        "It comes from a named place within {market.radius} miles of the market, and never from a "
        "wholesaler or an auction."
      </Rule>
    </ol>
    <small>"The market and the orchard are invented. What you type stays in this browser."</small>
  </footer>
}

view Rule(title: Str, children: view()) {
  <li><h3>{title}</h3> <p>children()</p></li>
}
