// Where a steward keeps the list of goods. For anyone else, `in_use` is refused.
import icons { Icon }
import ../../share/good { Good }
import ../../src/goods
import ./good_forms { GoodEditor, NewGoodForm }
import ./shell { Shell }

view GoodsScreen() at "/goods" in Shell {
  live all = await Server.goods.list()
  live in_use = await Server.goods.in_use()
  var is_adding = false

  <title>"Goods"</title>
  <header>
    <hgroup>
      <h1>"Goods"</h1>
      <p>"What the crew can offer, and what each thing is counted in."</p>
    </hgroup>
    <button class="primary" on.click={@is_adding = true}>
      <Icon name={icons.plus}/>"Add a good"
    </button>
  </header>
  if @all.is_empty() {
    <div class="empty">
      <p>"There are no goods yet, so nobody can post an offer."</p>
      <button on.click={await Server.goods.add_usual_treats()}>
        "Start with the usual treats"
      </button>
    </div>
  }
  <ul class="tiles">
    for good in @all { <GoodTile good={good} is_in_use={@in_use.has(good.id)}/> }
  </ul>
  if @is_adding { <NewGoodForm on.close={@is_adding = false}/> }
}

view GoodTile(good: Good, is_in_use: Bool) {
  var is_editing = false

  <li class="card good-tile" class.retired={good.is_retired}>
    <span class="picture" aria-hidden="true">{good.emoji()}</span>
    <hgroup>
      <h2>{good.title()}</h2>
      <p>
        if good.is_retired { "Retired" } else { "By the {good.unit()}" }
      </p>
    </hgroup>
    <div class="row">
      <button class="ghost small" aria-label="Edit {good.name()}" on.click={@is_editing = true}>
        "Edit"
      </button>
      verb = if good.is_retired { "Bring back" } else { "Retire" }
      <button
        class="ghost small"
        aria-label="{verb} {good.name()}"
        on.click={await Server.goods.set_retired(good.id, not good.is_retired)}
      >
        {verb}
      </button>
    </div>
    if @is_editing {
      <GoodEditor good={good} is_in_use={is_in_use} on.close={@is_editing = false}/>
    }
  </li>
}
