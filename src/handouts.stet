// Decides which unfinished readings stay with the readers that they were handed to.
//
// It works on a trial rota, which has the appeals and the checks and nothing optional. A reading
// can stay exactly when that rota can be rearranged around it, and lose neither.
import ./checks { Checks }
import ./exams { EssayId, Name }
import ./risks { Risk, ranks_all_of }
import ./rotas { Rota }

// Adds the unfinished readings that stay to a rota that has only the finished ones.
pub fn keep_unfinished(edit rota: Rota, marker_checks: Checks, ranking: Map<EssayId, Risk>) {
  proved require identical(marker_checks.exam, rota.exam) and rota.exam.has_sound_handouts()
  proved require ranks_all_of(ranking, rota.exam)
  proved require rota.is_open() and rota.has_only_appeals_or_staying()
  proved require every id: EssayId { rota.staying.has(id) == rota.exam.is_finished(id) }
  claim identical(rota.exam, (old rota).exam)
  claim rota.is_open() and rota.has_only_appeals_or_staying()
  claim every id in (old rota).staying { rota.staying.has(id) }
  claim rota.leaves_room_for_appeals()

  rota.place_appeals()
  spec first = rota
  marker_checks.place(edit rota)
  keep_each_that_fits(edit rota, marker_checks, ranking)
  proof rotas.trial_costs_no_appeal(first, rota)

  // The trial's readers and checks were chosen before it was known what would stay, so they go.
  // What stays leaves room to find the same appeals and as many checks again.
  rota.start_again()
}

// Takes the unfinished readings in turn: appeals first, earliest first, and then the rest by rank.
// A withdrawn essay's reading gets no turn.
fn keep_each_that_fits(edit trial: Rota, marker_checks: Checks, ranking: Map<EssayId, Risk>) {
  proved require identical(marker_checks.exam, trial.exam) and trial.exam.has_sound_handouts()
  proved require ranks_all_of(ranking, trial.exam)
  claim trial.is_open() and trial.keeps_appeals_of(old trial)
  claim every id in (old trial).staying { trial.staying.has(id) }

  in_turn = trial.appealed.keys() + ranking.keys().filter(id => not trial.appealed.has(id))

  // Those who couldn't take a reading unless another was given up, and so never will.
  var full = Set<Name>()
  trial.reopen()
  for id in in_turn {
    invariant trial.is_open() and trial.keeps_appeals_of(old trial)
    invariant every other in (old trial).staying { trial.staying.has(other) }

    handout = trial.exam.handed_out.get(id) else continue
    if trial.staying.has(id) { continue }

    spared = if trial.reader_of.has(id) { id } else { marker_checks.spared_by(trial, id) }
    if spared is none and full.has(handout.reader) { continue }

    // This reading will cover its band, so no other check may move there.
    covered = marker_checks.band_around(id)
    stays = trial.keep(id, spared, covered, (now, held, request) => {
      marker_checks.substitutes(now, held, request)
    })

    if not stays and spared is none { full.add(handout.reader) }
  }
}
