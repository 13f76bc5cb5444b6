// The pale outline of an answer. Its shapes are the rules' own, so a copy covers it exactly.
import ../rules/answer { Answer }
import ../rules/load { Load }
import ../rules/shape { Shape }
import ./svg { points }

pub view Outline(answer: Answer, load: Load) {
  <g class="outline">
    <Silhouette
      id="outline-digger"
      shapes={answer.digger_shapes()}
      is_matched={answer.has_digger_at(load.pose)}
    />
    for tool, spot in answer.spots {
      <Silhouette
        id="outline-{tool.name}"
        class="of-tool"
        shapes={tool.shapes(spot)}
        is_matched={load.spots.get(tool) == spot}
      />
    }
  </g>
}

view Silhouette(shapes: [Shape], is_matched: Bool, ...g) {
  <g class="silhouette" class.matched={is_matched} ...>
    for i, shape in shapes key i { <polygon points={points(shape)}/> }
  </g>
}
