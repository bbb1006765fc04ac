// Trades safer essays for riskier ones, once all the time has been shared out.
//
// A check is chosen before it's known what else will be read. So it may have given way to a safer
// essay for nothing, or be holding on to a reader though another reading now covers its band.
part proofs/trades

import ./checks { Checks }
import ./exams { EssayId, Name }
import ./risks { Risk, ranks_all_of }
import ./rotas { Rota }

// Trades until no unread essay can take the place of a safer one, except at the cost of an appeal,
// a check or a reading that stays. Only `readers` take part.
pub fn trade_up(
  edit rota: Rota,
  marker_checks: Checks,
  ranking: Map<EssayId, Risk>,
  readers: Set<Name>,
) {
  proved require identical(marker_checks.exam, rota.exam) and ranks_all_of(ranking, rota.exam)
  proved require rota.may_trade_among(readers)
  claim rota.changes_only(readers, old rota)
  claim every id, _ in ranking { rota.reader_of.has(id) or rota.has_ruled_out(id) }

  // One trade may open the way to another.
  loop {
    decreases unread_weight(rota, ranking)
    invariant rota.changes_only(readers, old rota)

    if not try_each_reading(edit rota, marker_checks, ranking, readers) { break }
  }

  // A trade shouldn't leave time over. Offering every essay again is what proves that none is.
  rota.place_all(ranking.keys())
}

// Offers each reading, safest first, to the riskier essays. Returns whether any was traded.
fn try_each_reading(
  edit rota: Rota,
  marker_checks: Checks,
  ranking: Map<EssayId, Risk>,
  readers: Set<Name>,
) -> Bool {
  proved require identical(marker_checks.exam, rota.exam) and ranks_all_of(ranking, rota.exam)
  proved require rota.may_trade_among(readers)
  claim rota.changes_only(readers, old rota)
  claim if result {
    unread_weight(rota, ranking) < unread_weight(old rota, ranking)
  }

  order = ranking.keys()
  unread = order.filter(id => not rota.reader_of.has(id))

  // Those who couldn't trade an essay for any riskier one, and so can't trade their others either.
  var stuck = Set<Name>(), has_traded = false
  for id in reverse order {
    invariant rota.changes_only(readers, old rota)
    invariant unread_weight(rota, ranking) <= unread_weight(old rota, ranking)

    reader = copy rota.reader_of.get(id) else continue
    if not rota.may_give_way(id) or stuck.has(reader) { continue }

    is_needed = marker_checks.depends_on(rota, id)
    choices = if is_needed {
      riskier_than(id, marker_checks.substitutes(rota, id, :first_for_marker), ranking)
    } else {
      riskier_than(id, unread, ranking)
    }

    spec before = rota
    if rota.trade(id, choices, readers) {
      proof trade_lowers_weight(before, rota, ranking, id, choices)
      has_traded = true
    } else {
      proof keeping_adds_no_weight(before, rota, ranking)
      if not is_needed { stuck.add(reader) }
    }
  }

  has_traded
}

// Those of `by_risk`, which is in order of rank, that rank above `id`.
fn riskier_than(id: EssayId, by_risk: [EssayId], ranking: Map<EssayId, Risk>) -> List<EssayId> {
  proved require ranking.has(id) and every other in by_risk { ranking.has(other) }
  claim every other in result {
    ranking.has(other) and ranking[other].rank < ranking[id].rank
  }

  end = by_risk.find_where(other => ranking[other].rank >= ranking[id].rank) else by_risk.size
  copy by_risk[..end]
}
