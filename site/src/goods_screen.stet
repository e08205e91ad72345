// The list of goods.
import ../../src/goods
import ./shell { Shell }

view GoodsScreen() at "/" in Shell {
  live all = await Server.goods.list()

  <h1>"Goods"</h1>
  if @all.is_empty() { <p class="empty">"There are no goods yet."</p> }
  <ul class="list">
    for good in @all { <li>"{good.emoji()} {good.title()}"</li> }
  </ul>
}
