// An item between its source and the items derived from it, which is as far as a bar reaches.
import icons { Icon }
import ../../src/items { ItemFile }
import ../../src/register { Summary }
import ./labels { Independent, ItemLink, StatusLabel }

pub view Trace(file: ItemFile) {
  <div class="trace">
    <div id="source">
      <h2>"Derives from"</h2>
      if file.source is some(source) {
        <Node item={source}/>
      } else {
        <p class="node blank">"Nothing. It's a top-level item."</p>
      }
    </div>
    <Icon name={icons.arrow_right}/>
    <div class="current">
      <h2>"This item"</h2>
      <Node item={file.summary}/>
    </div>
    <Icon name={icons.arrow_right}/>
    <div id="derived">
      <h2>"Derived directly from it"</h2>
      for item in file.derived { <Node item={item}/> }
      if file.derived.is_empty() { <p class="node blank">"Nothing."</p> }
    </div>
  </div>
}

pub view Node(item: Summary) {
  <div class="node">
    <div class="row"><ItemLink code={item.code}/><StatusLabel status={item.status}/></div>
    <p>{item.title}</p>
    <small class="muted">
      if item.cover is :several { "Independent: " } <Independent item={item}/>
    </small>
  </div>
}
