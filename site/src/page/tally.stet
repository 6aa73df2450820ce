// The panel that counts the ground, the grass and the animals.
import ./session
import ../plain/census { Cover, Errands, Ledger }

pub view Tally() {
  var has_room = Window.size().0 > 700

  census = session.census

  <details class="tally panel" open={@has_room}>
    <summary><h1>"Following the Smoke"</h1><CoverBar cover={census.cover}/></summary>
    <CoverKey cover={census.cover}/>
    <LedgerRows ledger={census.ledger}/>
    <ErrandRows errands={census.errands}/>
  </details>
}

view CoverBar(cover: Cover) {
  <span class="cover-bar" aria-hidden="true">
    <i class="black" style.flex-grow={cover.black}></i>
    <i class="green" style.flex-grow={cover.green}></i>
    <i class="old-lawn" style.flex-grow={cover.old_lawn}></i>
    <i class="gold" style.flex-grow={cover.gold}></i>
  </span>
}

view CoverKey(cover: Cover) {
  <p class="cover-key">
    <span><i class="black"></i>"{cover.percent(cover.black)}% burn"</span>
    <span><i class="green"></i>"{cover.percent(cover.green)}% lawn"</span>
    <span><i class="old-lawn"></i>"{cover.percent(cover.old_lawn)}% old lawn"</span>
    <span><i class="gold"></i>"{cover.percent(cover.gold)}% fuel"</span>
  </p>
}

view LedgerRows(ledger: Ledger) {
  <dl class="ledger">
    <div class="total"><dt>"Grass grown"</dt><dd>{ledger.grown.with_commas()}</dd></div>
    <div><dt>"Standing"</dt><dd>{ledger.standing.with_commas()}</dd></div>
    <div><dt>"Eaten"</dt><dd>{ledger.eaten.with_commas()}</dd></div>
    <div><dt>"Burned"</dt><dd>{ledger.burned.with_commas()}</dd></div>
  </dl>
}

view ErrandRows(errands: Errands) {
  <dl class="errands">
    <div><dt><i class="bubble"></i>"Remembering smoke"</dt><dd>{errands.remembering}</dd></div>
    <div><dt><i class="trail"></i>"Leading the way"</dt><dd>{errands.leading}</dd></div>
    <div><dt><i class="thread"></i>"Following"</dt><dd>{errands.following}</dd></div>
    <div><dt><i class="house"></i>"Going home"</dt><dd>{errands.going_home}</dd></div>
  </dl>
}
