// The little tune that goes with each happening.
import ./rules/cast { Word }
import ./rules/happening { Happening, Work }
import ./rules/limb { rank_of }

// `pitch` is in semitones from middle C, and `at` in seconds from the start of the tune.
pub data Tone { pitch: Int, at: F64 }

pub fn tune_for(happening: Happening) -> List<Tone> {
  match happening {
    :ate(_) => evenly([7, 4, 7, 4], 0.22)
    :traded(trade) => evenly(phrase(trade.word), 0.26)
    :worked(work) => work_tune(work)
    :budded(_, _) => evenly([0, 4, 7, 12, 16, 19, 24], 0.16)
    :dreamed(_) => evenly([0, 0, 7, 7, 12, 16, 19, 16, 19, 24, 19, 24, 28, 31, 36], 0.2)
    :shifted(_) => evenly([0, 12, 5, 5, 12, 0], 0.18)
    :befell(:clouded(_)) => evenly([3, 2, 0], 0.4)
    :befell(:tripped(_, _)) => evenly([-5, -11], 0.15)
    :befell(_) => evenly([9, 12], 0.25)
  }
}

table phrase(word: Word) -> List<Int> {
  :comfort   => [7, 4, 7, 4, 12]
  :thanks    => [4, 7, 12, 16]
  :sorry     => [8, 7, 3, 7]
  :hello     => [7, 12]
  :lend      => [12, 9, 7]
  :give_back => [7, 9, 7, 0]
}

fn evenly(pitches: [Int], gap: F64) -> List<Tone> {
  List.filled_by(pitches.size, i => Tone { pitch: pitches[i], at: F64(i) * gap })
}

// You can hear a limb improve, since a better one plays more notes and keeps better time.
fn work_tune(work: Work) -> List<Tone> {
  rank = Int(rank_of(work.practice))
  count = 3 * rank + 1
  stumble = 0.06 * F64(4 - rank)
  List.filled_by(count, i => {
    pitch = match work.chore {
      :dig => -12 - i % 2 * 5
      :climb => [0, 2, 4, 7, 9][i % 5] + i / 5 * 12
      :drum => [-17, -5, -10][i % 3]
    }

    Tone { pitch, at: 1.8 * F64(i) / F64(count) + stumble * F64(i * i % 3) }
  })
}
