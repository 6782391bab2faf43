// What each species looks like, and what the nursery says of it. None of this affects a figure.
import ../rules/species { Species }

pub table leaf_color(tree: Species) -> Literal {
  :wadi_parasol     => "#6f9a3e"
  :majlis_dome      => "#3f7d3c"
  :shamal_spire     => "#35684a"
  :copper_flame     => "#5d9435"
  :sabkha_feather   => "#7fa382"
  :barjeel_palm     => "#5c8a4a"
  :oryx_thorn       => "#909a4c"
  :falaj_lantern    => "#559a48"
  :dhow_sail        => "#4f8c68"
  :honey_veil       => "#8fa63c"
  :jebel_silverleaf => "#8ba58c"
  :corniche_fan     => "#4f9147"
  :creek_saltwood   => "#46873f"
  :divers_fig       => "#2f6f3d"
  :courtyard_star   => "#4b9455"
  :caravan_giant    => "#5b7f3a"
}

pub table flower_color(tree: Species) -> Literal? {
  :copper_flame   => "#e8532b"
  :sabkha_feather => "#eeb1c4"
  :falaj_lantern  => "#ffd23e"
  :honey_veil     => "#fff0b0"
  :courtyard_star => "#ffffff"
  :dhow_sail      => "#b9a2ec"
  else            => none
}

pub fn is_palm(tree: Species) -> Bool { tree is :barjeel_palm | :corniche_fan }

pub table description(tree: Species) -> Str {
  :wadi_parasol     => "A low, flat umbrella that keeps its shade close to the trunk."
  :majlis_dome      => "A dark, formal dome for avenues that can spare the water."
  :shamal_spire     => "A tall column that throws a long shadow from a narrow strip."
  :copper_flame     => "Quick, wide and scarlet in May, but thirsty and shy of salt."
  :sabkha_feather   => "A gray-green native of the salt flats that asks for almost nothing."
  :barjeel_palm     => "A stately palm, whose shade often lands a long way off."
  :oryx_thorn       => "Slow, tough and flat-topped, and the least thirsty in the catalog."
  :falaj_lantern    => "An oasis tree with yellow bells, which is fully grown in ten years."
  :dhow_sail        => "A high, narrow crown that reaches across a wide sidewalk."
  :honey_veil       => "A weeping, cream-flowered tree that the bees know well."
  :jebel_silverleaf => "A small mountain tree for tight strips and dry years."
  :corniche_fan     => "A seafront landmark that shades the next street along."
  :creek_saltwood   => "The fastest grower here, with roots that go looking for pipes."
  :divers_fig       => "A great spreading fig that needs a great deal of everything."
  :courtyard_star   => "A low, scented garden tree that tall people have to duck under."
  :caravan_giant    => "A tree for a boulevard, and for the grandchildren."
}
