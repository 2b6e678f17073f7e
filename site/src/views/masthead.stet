// The title, the time of day, and the controls that are about the whole yard.
import icons { Icon }
import ../game
import ../reading
import ../rules/happening { time_of_day }
import ../saving
import ../sound

pub view Masthead() {
  <header class="masthead">
    <h1>"Lend Me Your Arm"</h1>
    <p class="clock">"Day {game.yard.day()}, {time_of_day(game.yard.moment).name}"</p>
    <div class="controls">
      <Control icon={icons.hourglass} label="Wait a moment" on.press={game.play(:wait)}/>
      <Control
        icon={if saving.is_paused { icons.play } else { icons.pause }}
        label={if saving.is_paused { "Resume" } else { "Pause" }}
        on.press={saving.set_paused(not saving.is_paused)}
      />
      <Control
        icon={if sound.is_on { icons.volume_x } else { icons.volume_2 }}
        label={if sound.is_on { "Mute" } else { "Play sounds" }}
        on.press={sound.toggle()}
      />
      <Control
        icon={icons.circle_question_mark}
        label="How it works"
        on.press={reading.show_guide(true)}
      />
    </div>
  </header>
}

view Control(icon: icons.Drawing, label: Str, on.press) {
  <button class="ghost" aria-label={label} on.click={on.press()}>
    <Icon name={icon}/>
    <span>{label}</span>
  </button>
}
