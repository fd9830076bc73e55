// What each barber looks like. No two in a street share a robe or a head, and no two in the town
// share a face.
import ./colors

pub table Robe | color: Str {
  indigo       | colors.indigo
  jade         | colors.jade
  plum         | colors.plum
  timber       | colors.timber
  ochre        | "#a87412"
  wine         | "#8f2635"
  moss         | "#66752a"
  sky          | "#3a87ad"
  rose         | "#bd5878"
  charcoal     | "#55515e"
}

pub table Hair | color: Str {
  black        | colors.soot
  white        | "#fffaf0"
  grey         | "#8d8b96"
  ginger       | "#c2611e"
}

pub type Head =
  | bald
  | topknot
  | quiff
  | curls
  | spikes
  | skullcap
  | nightcap
  | sailor_cap
  | straw_hat
  | top_hat
  | towel

pub type Whiskers = shaven | handlebar | walrus | goatee | beard | sideburns

pub data Look { robe: Robe, head: Head, whiskers: Whiskers, hair: Hair, has_glasses: Bool }

pub fn Look.new(
  robe: Robe,
  head: Head,
  whiskers: Whiskers,
  hair: Hair,
  has_glasses: Bool = false,
) -> Look {
  Look { robe, head, whiskers, hair, has_glasses }
}

pub table look_of(name: Str) -> Look {
  "Old Wen"        => Look(:timber, :bald, :goatee, :white)
  "Tall Osric"     => Look(:indigo, :top_hat, :handlebar, :black)
  "Uncle Bo"       => Look(:jade, :skullcap, :walrus, :grey, has_glasses: true)
  "Honest Pim"     => Look(:ochre, :quiff, :shaven, :ginger)

  "Soapy Lun"      => Look(:sky, :towel, :shaven, :black)
  "Attic Joe"      => Look(:plum, :nightcap, :beard, :grey)
  "Gatekeeper Fu"  => Look(:wine, :topknot, :goatee, :black)
  "Little Anselm"  => Look(:moss, :curls, :shaven, :ginger, has_glasses: true)
  "Dry Dock Dan"   => Look(:indigo, :sailor_cap, :beard, :ginger)

  "Humming Hal"    => Look(:ochre, :curls, :walrus, :black)
  "Twice-Told Tam" => Look(:jade, :quiff, :sideburns, :ginger, has_glasses: true)
  "Cellar Sid"     => Look(:charcoal, :nightcap, :handlebar, :black)
  "Grandfather Ko" => Look(:plum, :bald, :beard, :white, has_glasses: true)

  "Steamy Ma"      => Look(:rose, :towel, :shaven, :grey, has_glasses: true)
  "Whiskers Yu"    => Look(:ochre, :topknot, :handlebar, :white)
  "Brim Baxter"    => Look(:moss, :straw_hat, :walrus, :ginger)
  "Cousin Oleg"    => Look(:wine, :curls, :beard, :black)
  "Lofty Lim"      => Look(:indigo, :top_hat, :goatee, :grey, has_glasses: true)
  "Plain Pieter"   => Look(:timber, :bald, :shaven, :black)

  "Captain Suds"   => Look(:indigo, :sailor_cap, :beard, :white)
  "Sexton Gao"     => Look(:charcoal, :skullcap, :goatee, :black, has_glasses: true)
  "Mad Milo"       => Look(:rose, :spikes, :handlebar, :ginger, has_glasses: true)
  "Rainspout Ren"  => Look(:sky, :straw_hat, :shaven, :black)
  "Backstairs Ned" => Look(:moss, :quiff, :sideburns, :grey)

  "Doorman Dee"    => Look(:wine, :skullcap, :sideburns, :black)
  "Tabby Tse"      => Look(:ochre, :spikes, :walrus, :grey)
  "Crossroads Chu" => Look(:indigo, :straw_hat, :goatee, :white)
  "Felix Fong"     => Look(:plum, :quiff, :handlebar, :black, has_glasses: true)
  "Gutter Gus"     => Look(:timber, :bald, :beard, :ginger)
  "Sober Sol"      => Look(:charcoal, :top_hat, :shaven, :grey, has_glasses: true)

  "Nervous Nye"    => Look(:sky, :spikes, :shaven, :black, has_glasses: true)
  "Hungry Hob"     => Look(:ochre, :curls, :sideburns, :ginger)
  "Pale Pao"       => Look(:rose, :topknot, :shaven, :white)
  "Skeptic Shen"   => Look(:jade, :skullcap, :goatee, :grey)

  "Candle Kwan"    => Look(:ochre, :nightcap, :goatee, :white)
  "Postmaster Ip"  => Look(:wine, :sailor_cap, :handlebar, :black, has_glasses: true)
  "Damp Dudley"    => Look(:sky, :straw_hat, :sideburns, :grey)
  "Crumbs Carver"  => Look(:timber, :curls, :beard, :ginger, has_glasses: true)
  "Shivering Su"   => Look(:plum, :towel, :walrus, :black)
  "Level Lem"      => Look(:moss, :bald, :handlebar, :grey, has_glasses: true)

  "Piper Po"       => Look(:moss, :nightcap, :shaven, :ginger)
  "Tailor Teng"    => Look(:plum, :skullcap, :handlebar, :white, has_glasses: true)
  "Mouser Min"     => Look(:rose, :spikes, :goatee, :black)
  "Topper Tull"    => Look(:wine, :top_hat, :sideburns, :ginger)
  "Dusky Du"       => Look(:charcoal, :straw_hat, :beard, :black)
  "Bosun Bai"      => Look(:sky, :sailor_cap, :walrus, :grey)
  "Stamps Stott"   => Look(:timber, :quiff, :walrus, :white, has_glasses: true)
  "Butter Bao"     => Look(:ochre, :bald, :sideburns, :black)
  "Midnight Mo"    => Look(:indigo, :curls, :handlebar, :grey)
  "Last Word Lao"  => Look(:jade, :topknot, :beard, :white)

  else             => panic("every barber has a look")
}
