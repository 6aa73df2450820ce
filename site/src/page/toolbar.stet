// The buttons along the bottom, and the keys that do the same things.
import icons { Icon }
import widgets/shortcuts { Command }
import ./session { Tool }

pub type Action = pick(Tool) | pause | hurry | lightning | thoughts | help

pub const commands: List<Command<Action>> = [
  Command { id: :pick(:fire), label: "Set fires", keys: "f" },
  Command { id: :pick(:rain), label: "Bring rain", keys: "r" },
  Command { id: :pick(:watch), label: "Watch an animal", keys: "w" },
  Command { id: :pause, label: "Pause", keys: "p" },
  Command { id: :hurry, label: "Hurry", keys: "h" },
  Command { id: :lightning, label: "Lightning", keys: "z" },
  Command { id: :thoughts, label: "Thoughts", keys: "t" },
  Command { id: :help, label: "Help", keys: "?" },
]

pub var shows_help = false

pub fn perform(action: Action) {
  match action {
    :pick(tool) => session.choose(tool)
    :pause => session.toggle_pause()
    :hurry => session.toggle_hurry()
    :lightning => session.toggle_lightning()
    :thoughts => session.toggle_thoughts()
    :help => @shows_help = not @shows_help
  }
}

pub view Toolbar() {
  <footer>
    <p class="hint">{session.tool.hint}</p>
    <div class="toolbar panel">
      <div class="torch">
        <ToolButton tool={:fire} icon={icons.flame} aria-describedby="matches"/>
        <MatchCount/>
      </div>
      <ToolButton tool={:rain} icon={icons.cloud_rain}/>
      <ToolButton tool={:watch} icon={icons.binoculars}/>
      <hr/>
      <Toggle action={:pause} icon={icons.pause} is_on={session.is_paused}/>
      <Toggle action={:hurry} icon={icons.fast_forward} is_on={session.is_hurried}/>
      <Toggle action={:lightning} icon={icons.zap} is_on={session.has_lightning}/>
      <Toggle action={:thoughts} icon={icons.message_circle} is_on={session.shows_thoughts}/>
      <Toggle action={:help} icon={icons.circle_question_mark} is_on={@shows_help}/>
    </div>
  </footer>
}

view ToolButton(tool: Tool, icon: icons.Drawing, ...button) {
  command = commands.first_where(known => known.id == :pick(tool)) else return

  <button
    class="ghost tool-{tool.name}"
    aria-pressed={session.tool == tool}
    data-tip={command.label}
    data-tip-keys={command.keys.upper_ascii()}
    on.click={perform(:pick(tool))}
    ...
  >
    <Icon name={icon}/><span>{tool.label}</span>
  </button>
}

view MatchCount() {
  count = session.matches_left

  <span id="matches" class.empty-box={count == 0} role="status">
    "{count}"
    <span class="sr-only">
      if count == 1 { " match left" } else { " matches left" }
    </span>
  </span>
}

view Toggle(action: Action, icon: icons.Drawing, is_on: Bool) {
  command = commands.first_where(known => known.id == action) else return

  <button
    class="ghost icon"
    aria-label={command.label}
    aria-pressed={is_on}
    data-tip={command.label}
    data-tip-keys={command.keys.upper_ascii()}
    on.click={perform(action)}
  >
    <Icon name={icon}/>
  </button>
}
