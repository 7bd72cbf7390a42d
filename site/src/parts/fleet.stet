// A card that shows where the fleet of one kind is, and that it all adds up.
import ../desk
import ../rules/equipment { Kind }
import ../rules/whereabouts { whereabouts_of }
import ../words
import ./glyphs { Glyph }

table Share | title: Str {
  depot     | "In depots"
  grower    | "With growers"
  buyer     | "With buyers"
  disputed  | "In dispute"
}

pub view FleetCard(kind: Kind) {
  live pool = desk.ledger.of(kind)
  live found = whereabouts_of(desk.current, desk.ledger, kind)

  fn count(share: Share) -> Int {
    match share {
      :depot => @found.in_depots
      :grower => @found.with_growers
      :buyer => @found.with_buyers
      :disputed => @found.in_dispute
    }
  }

  <article class="card stack" aria-label="Fleet of {kind.many}">
    <div class="headline">
      <Glyph kind={kind}/>
      <h2>{words.items(Share.all.sum(share => count(share)), kind)}</h2>
      <small>"Fleet of {words.number(@pool.fleet)}, less {words.number(@pool.lost)} lost"</small>
    </div>
    <div class="bar" aria-hidden="true">
      for share in Share.all if count(share) > 0 {
        <span class="tone-{share.name}" style.flex-grow={count(share)}></span>
      }
    </div>
    <dl class="figures">
      for share in Share.all {
        <div>
          <dt class="dotted tone-{share.name}">{share.title}</dt>
          <dd>{words.number(count(share))}</dd>
        </div>
      }
    </dl>
  </article>
}
