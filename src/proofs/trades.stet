// Shows that trading comes to an end, as each trade leaves safer essays unread.
part of trades

// How many essays rank below this one.
spec fn weight(ranking: Map<EssayId, Risk>, id: Str) -> Int {
  claim result >= 0

  risk = ranking.get(id) else return 0
  max(ranking.size - risk.rank, 0)
}

spec fn unread_weight(rota: Rota, ranking: Map<EssayId, Risk>) -> Int {
  claim result >= 0

  ranking.keys().sum(id => if rota.reader_of.has(id) { 0 } else { weight(ranking, id) })
}

proof fn keeping_adds_no_weight(before: Rota, rota: Rota, ranking: Map<EssayId, Risk>) {
  require rota.keeps_readings_of(before)
  claim unread_weight(rota, ranking) <= unread_weight(before, ranking)
}

proof fn trade_lowers_weight(
  before: Rota,
  rota: Rota,
  ranking: Map<EssayId, Risk>,
  lost: EssayId,
  choices: [EssayId],
) {
  require ranking.has(lost) and before.reader_of.has(lost)
  require every id, _ in before.reader_of { id == lost or rota.reader_of.has(id) }
  require every id in choices { weight(ranking, id) > weight(ranking, lost) }
  require any id in choices { rota.reader_of.has(id) and not before.reader_of.has(id) }
  claim unread_weight(rota, ranking) < unread_weight(before, ranking)

  spec gained =
    choices.first_where(id => rota.reader_of.has(id) and not before.reader_of.has(id)) else lost
  spec ids = ranking.keys()
  spec lost_at = ids.find(lost) else 0
  spec gained_at = ids.find(gained) else 0
  prove ids[lost_at] == lost and ids[gained_at] == gained
  sum_differs_at(
    ids,
    lost_at,
    id => if before.reader_of.has(id) { 0 } else { weight(ranking, id) },
    id => if before.reader_of.has(id) and id != lost { 0 } else { weight(ranking, id) },
  )

  // What's unread now is at most what was before, with `lost` in place of `gained`.
  sum_le(
    ids,
    id => if rota.reader_of.has(id) { 0 } else { weight(ranking, id) },
    id => if (before.reader_of.has(id) and id != lost) or id == gained {
      0
    } else {
      weight(ranking, id)
    },
  )
}
