// How each character looks.
import icons { Icon }
import ../rules/arena { Character }

pub table color(character: Character) -> Literal {
  :sovereign => "#f5d565"
  :brakka    => "#d9a07a"
  :vex       => "#b794ff"
  :thorn     => "#86d96b"
  :cinder    => "#ff8552"
  :marina    => "#5fa8ff"
  :gale      => "#b5ecf5"
  :mochi     => "#ffa3d1"
}

pub fn symbol(character: Character) -> icons.Drawing {
  match character {
    :sovereign => icons.crown
    :brakka => icons.hammer
    :vex => icons.zap
    :thorn => icons.leaf
    :cinder => icons.flame
    :marina => icons.anchor
    :gale => icons.wind
    :mochi => icons.cat
  }
}

pub view Emblem(character: Character) {
  <span class="emblem" style.background-color={color(character)}>
    <Icon name={symbol(character)}/>
  </span>
}

pub view Name(character: Character) {
  <span class="name">
    <Emblem character={character}/><span class="name-text">{character.label}</span>
  </span>
}
