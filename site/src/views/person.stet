// A diner, drawn with the middle of the face at the origin.
import random

pub type Mood = calm | worried | delighted | cross

pub type Hairstyle = short | bob | bun | curls | long | bald
pub type Finery = bow_tie | pearls | scarf | glasses

const skins: List<Literal> = ["#f2c59b", "#e0a674", "#c4824f", "#9c5f38", "#7d4a2c"]
const hair_colors: List<Literal> = ["#2a1a14", "#4d2a16", "#93401c", "#c99a45", "#c9c0b4"]
const coats: List<Literal> = ["#2f6f6a", "#9c3b34", "#3f5c94", "#b07a24", "#5c7436", "#a14f70"]

pub data Looks { skin: Literal, hair: Literal, coat: Literal, style: Hairstyle, finery: Finery }

// Each diner of an evening always looks the same, and has a different coat from the last five.
pub fn looks_of(evening: Int, diner: Int) -> Looks {
  var rng = random.stream(evening, diner)
  Looks {
    skin: skins[rng.below(skins.size)],
    hair: hair_colors[rng.below(hair_colors.size)],
    coat: coats[(evening + diner) % coats.size],
    style: Hairstyle.all[(evening + diner * 5) % Hairstyle.all.size],
    finery: Finery.all[(evening * 3 + diner) % Finery.all.size],
  }
}

table mouth(mood: Mood) -> Str {
  :calm      => "M -5 12 Q 1 16 7 12"
  :worried   => "M -4 14 Q 1 12 6 14"
  :delighted => "M -7 10 Q 1 22 9 10 Z"
  :cross     => "M -5 16 Q 1 10 7 16"
}

table brows(mood: Mood) -> Str {
  :calm or :delighted => "M -12 -7 q 4 -3 8 -1 M 6 -8 q 4 -2 8 1"
  :worried            => "M -12 -6 l 8 -3 M 6 -9 l 8 3"
  :cross              => "M -12 -9 l 8 4 M 6 -5 l 8 -4"
}

table hair_behind(style: Hairstyle) -> Str {
  :bob            => "M -27 20 C -36 -42 36 -42 27 20 Q 0 27 -27 20 Z"
  :long           => "M -30 48 C -40 -52 40 -52 30 48 Z"
  :bun            => "M -11 -31 a 11 11 0 1 1 22 0 a 11 11 0 1 1 -22 0"
  :curls          => "M -21 12 a 11 11 0 0 1 -7 -19 a 12 12 0 0 1 10 -20 a 12 12 0 0 1 18 -5 a 12 12 0 0 1 18 5 a 12 12 0 0 1 10 20 a 11 11 0 0 1 -7 19 Z"
  :short or :bald => ""
}

table hair_in_front(style: Hairstyle) -> Str {
  :short        => "M -22 0 C -30 -36 30 -38 22 0 Q 19 -12 12 -16 Q -4 -10 -17 -13 Z"
  :bob          => "M -23 0 C -26 -35 26 -35 23 0 L 18 -12 H -18 Z"
  :long or :bun => "M -22 2 C -27 -35 27 -35 22 2 Q 16 -13 2 -18 Q -14 -13 -22 2 Z"
  :curls        => "M -22 -4 C -24 -34 24 -34 22 -4 q -4 -12 -12 -11 q -10 -5 -20 0 q -8 -1 -12 11 Z"
  :bald         => "M -22 3 q -4 -12 3 -18 q 2 9 -3 18 M 22 3 q 4 -12 -3 -18 q -2 9 3 18"
}

pub view Person(
  looks: Looks,
  mood: Mood,
  is_critic: Bool,
  is_regular: Bool = false,
  is_standing: Bool = false,
) {
  live hem = if is_standing { 260 } else { 84 }

  <g class="person is-{mood.name}">
    <path fill={looks.hair} d={hair_behind(looks.style)}/>
    <path
      fill={if is_critic { "#55398c" } else if is_regular { "#ff9db8" } else { looks.coat }}
      d="M -42 {@hem} V 84 C -44 40 -28 31 0 30 C 28 31 44 40 42 84 V {@hem} Z"
    />
    <path
      fill="#000"
      opacity="0.22"
      d="M -42 {@hem} V 84 C -44 40 -28 31 -10 30 Q -26 50 -24 84 V {@hem} Z"
    />
    <path fill="#f6e8cd" d="M -13 31 L 0 58 L 13 31 Z"/>
    <path fill={looks.skin} d="M -7 18 V 32 Q 0 41 7 32 V 18 Z"/>
    <ellipse fill={looks.skin} cy="3" rx="24.5" ry="5.5"/>
    <ellipse fill={looks.skin} rx="21" ry="24"/>
    <path fill="#3a1408" opacity="0.2" d="M 0 -24 A 21 24 0 0 0 0 24 A 26 27 0 0 1 0 -24 Z"/>
    <path fill={looks.hair} d={hair_in_front(looks.style)}/>
    <Face mood={mood}/>
    if is_critic { <HatAndMonocle/> } else { <Trimming finery={looks.finery}/> }
    if is_regular { <BoaterAndHeart/> }
  </g>
}

view Face(mood: Mood) {
  <g fill="none" stroke="#2b1208" stroke-width="1.8" stroke-linecap="round" stroke-linejoin="round">
    if mood == :delighted {
      <path d="M -11 1 q 3.5 -5 7 0 M 6 1 q 3.5 -5 7 0"/>
    } else {
      <path class="eyes" stroke-width="4.4" d="M -7.5 -0.5 v 1 M 9.5 -0.5 v 1"/>
    }
    <path d={brows(mood)}/>
    <path opacity="0.45" d="M 2 3 q 3 4 -1 5"/>
    <path d={mouth(mood)} fill={if mood == :delighted { "#fff4da" } else { "none" }}/>
    <path stroke="#e2553a" stroke-width="7" opacity="0.25" d="M -13 9 h 1 M 14 9 h 1"/>
  </g>
}

view Trimming(finery: Finery) {
  match finery {
    :bow_tie => <path fill="#2b1208" d="M 0 39 l -10 -5 v 10 Z M 0 39 l 10 -5 v 10 Z"/>
    :pearls => <path class="pearls" d="M -15 32 Q 0 62 15 32"/>
    :scarf => <path
      fill="#e8b54d"
      d="M -15 26 Q 0 35 15 26 L 17 35 L 12 39 L 16 62 H 5 L 3 42 Q -9 42 -17 35 Z"
    />
    :glasses => <g fill="#ffffff22" stroke="#2b1208" stroke-width="1.4">
      <circle cx="-7.5" r="6.5"/>
      <circle cx="9.5" r="6.5"/>
      <path d="M -1 -1 h 4"/>
    </g>
  }
}

view HatAndMonocle() {
  <path
    fill="#1c1626"
    d="M -30 -15 Q 0 -9 30 -15 L 29 -20 L 18 -20 L 20 -52 H -20 L -18 -20 L -29 -20 Z"
  />
  <path fill="#9b7be0" d="M -18.5 -27 H 18.5 L 18 -20 H -18 Z"/>
  <g fill="none" stroke="#ffd77a" stroke-width="1.5">
    <circle cx="9.5" r="7" fill="#ffffff30"/>
    <path stroke-width="0.9" d="M 16 3 Q 27 30 14 46"/>
  </g>
}

view BoaterAndHeart() {
  <g class="boater">
    <path fill="#ffe9a8" d="M -36 -15 Q 0 -7 36 -15 V -20 H 21 V -40 H -21 V -20 H -36 Z"/>
    <path fill="#a31545" d="M -21 -29 H 21 V -20 H -21 Z"/>
    <path fill="#a31545" d="M -24 65 l -10 -11 a 6 6 0 1 1 10 -7 a 6 6 0 1 1 10 7 Z"/>
  </g>
}
