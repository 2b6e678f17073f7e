// Small marks that several views share.
import ../rules/cast { Mood }

pub view MoodBadge(mood: Mood) {
  <span class="mood mood-{mood.name}">{mood.name}</span>
}

// A row of `most` marks, of which `count` are filled.
pub view Pips(label: Str, count: Int, most: Int, ...span) {
  <span class="pips" role="img" aria-label="{label}: {count} of {most}" ...>
    for i in 0..most { <i class.filled={i < count}></i> }
  </span>
}
