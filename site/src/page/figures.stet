// The figures beside the picture.
import ../lab
import ../report { Ledger, Report }
import ../survey/fate { Fate }

// One part of a whole. `kind` chooses its color.
data Share { key kind: Literal, title: Text, amount: Int }

table kind_of(fate: Fate) -> Literal {
  :climbing   => "climbing"
  :straggling => "straggling"
  :fooled     => "fooled"
  :arrived    => "arrived"
}

fn cell_shares(report: Report) -> List<Share> {
  Fate.all.map(fate => Share {
    kind: kind_of(fate),
    title: fate.title,
    amount: report.fates.count_of(fate),
  })
}

fn attractant_shares(ledger: Ledger) -> List<Share> {
  [
    Share { kind: "in-maze", title: "In the maze", amount: ledger.in_maze },
    Share { kind: "in-reservoirs", title: "In reservoirs", amount: ledger.in_reservoirs },
    Share { kind: "consumed", title: "Consumed", amount: ledger.consumed },
  ]
}

pub view Figures() {
  <Tally
    id="cells"
    title="Cells"
    total={lab.report.fates.cell_count()}
    shares={cell_shares(lab.report)}
  />
  <Tally
    id="attractant"
    title="Units of attractant"
    total={lab.report.ledger.poured}
    shares={attractant_shares(lab.report.ledger)}
  />
}

view Tally(title: Str, total: Int, shares: List<Share>, ...section) {
  <section class="tally" ...>
    <h2>{title} <output>{total.with_commas()}</output></h2>
    <div class="bar">
      for share in shares {
        <div class={share.kind} style.width="{F64(share.amount) * 100 / F64(max(total, 1))}%"></div>
      }
    </div>
    <dl>
      for share in shares {
        <div class={share.kind}><dt>{share.title}</dt><dd>{share.amount.with_commas()}</dd></div>
      }
    </dl>
  </section>
}
