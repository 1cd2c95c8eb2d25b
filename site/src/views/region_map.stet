// A map of Brazil's five regions, colored by how a sign stands in each.
import ../rules/people { Region }
import ../rules/tally { Standing }
import ./wording

// The outlines are rough, at five units to a degree.
table outline(region: Region) -> Str {
  :norte        => "142,34 132,32 130,30 122,27 123,20 118,17 115,7 108,18 97,16 92,19 86,19 78,22 73,18 74,6 71,2 67,6 58,10 49,8 55,18 45,25 36,18 23,20 22,27 25,34 22,50 8,54 2,66 11,78 20,76 19,84 29,84 45,77 47,88 69,97 73,90 72,84 65,84 64,72 80,72 82,66 89,76 121,78 119,92 130,94 142,94 140,86 143,80 137,74 140,68 134,64 135,56 128,55 137,46"
  :nordeste     => "142,34 148,37 151,42 172,42 186,53 195,54 198,65 196,74 178,96 178,108 174,120 169,115 173,108 165,106 153,100 142,104 142,94 140,86 143,80 137,74 140,68 134,64 135,56 128,55 137,46"
  :centro_oeste => "69,97 72,110 80,110 85,119 83,139 93,140 95,148 101,148 107,142 112,136 117,128 121,122 136,120 135,110 138,104 142,104 142,94 130,94 119,92 121,78 89,76 82,66 80,72 64,72 65,84 72,84 73,90"
  :sudeste      => "174,120 173,126 167,138 162,143 150,144 132,154 126,150 123,144 107,142 112,136 117,128 121,122 136,120 135,110 138,104 142,104 153,100 165,106 173,108 169,115"
  :sul          => "132,154 129,158 129,170 118,184 105,197 106,192 94,183 84,180 103,164 103,157 99,156 101,148 107,142 123,144 126,150"
}

table middle(region: Region) -> (Int, Int) {
  :norte        => (77, 48)
  :nordeste     => (166, 70)
  :centro_oeste => (101, 104)
  :sudeste      => (146, 129)
  :sul          => (115, 164)
}

// A plain map has no labels, and only shows where the sign is confirmed.
pub view RegionMap(standings: [Standing], is_plain: Bool = false) {
  live confirmed = standings.filter(it => it.is_confirmed()).map(it => it.region)

  <svg
    class="map"
    viewBox="0 0 200 200"
    role="img"
    aria-label={
      if @confirmed.is_empty() {
        "Not confirmed anywhere yet"
      } else {
        "Confirmed in {wording.regions(@confirmed)}"
      }
    }
  >
    for standing in standings {
      (x, y) = middle(standing.region)
      <g
        class.is-confirmed={standing.is_confirmed()}
        class.is-waiting={standing.is_waiting() and not is_plain}
      >
        <polygon data-region={standing.region.code} points={outline(standing.region)}/>
        if not is_plain { <text x={x} y={y}>{standing.region.code}</text> }
      </g>
    }
  </svg>
}
