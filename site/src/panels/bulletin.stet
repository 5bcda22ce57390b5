// The latest news, which a screen reader hears too.
import ../game
import ../words

pub view Bulletin() {
  <div class="bulletin" role="status">
    for item in game.bulletin key item {
      <p
        class.good={item is :fixed(_) | :rescued(_)}
        class.bad={item is :missed(_) | :last_call(_, _) | :stuck(_, _)}
      >
        {words.headline(item)}
      </p>
    }
  </div>
}
