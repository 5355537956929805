// All that's worked out from the input before anything is drawn or printed.
import ./layers { Layers }
import ./ranges { Input, Policy }
import ./report { Report }
import ./rules
import ./scale { Scale }
import ./squares { Square }
import ./territories { is_of_view }
import ./tiles { Zoom }

const overview_bits = 10

pub type NetworkMap {
  pub readonly input: read Input,
  pub readonly view: Square,
  pub readonly flattened: Layers,
  pub readonly zooms: List<Zoom>,
  pub readonly first_match: Report?,  // none if all the rules that cover an address count
}
  claim is_of_view(@flattened, @view) and every zoom in @zooms { zoom.scale.view == @view }

pub fn NetworkMap.new(input: Input, view: Square, policy: Policy, chosen_zoom: Int?) -> NetworkMap {
  claim result.policy() == policy

  flattened = Layers(input.ranges, view.span(), policy)
  first_match: Report? = match policy {
    :first_match => Report { input, rules: rules.judge(input.ranges, flattened, view.span()) }
    :all_matches => none
  }

  zooms = tiles.plan(flattened, view, chosen_zoom)
  NetworkMap { input, view, flattened, zooms, first_match }
}

pub fn NetworkMap.policy(self) -> Policy {
  if @first_match is none { :all_matches } else { :first_match }
}

pub fn NetworkMap.overview(self) -> Scale { Scale { view: @view, bits: overview_bits } }
