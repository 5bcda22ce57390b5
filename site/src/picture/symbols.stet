import icons
import ../rules/mishaps { Mishap }

pub table symbol(mishap: Mishap) -> icons.Drawing {
  :custard   => icons.cooking_pot
  :coins     => icons.coins
  :copier    => icons.printer
  :biscuit   => icons.cookie
  :inspector => icons.clipboard_list
  :mittens   => icons.shirt
  :parent    => icons.phone_call
  :safe      => icons.vault
  :dodgeball => icons.volleyball
  :horse     => icons.baby
  :shelf     => icons.library_big
  :bookworm  => icons.worm
  :noise     => icons.megaphone
  :hamster   => icons.paw_print
  :locker    => icons.ghost
  :running   => icons.footprints
  :volcano   => icons.flame
  :frog      => icons.flask_conical
  :recorders => icons.music
  :tuba      => icons.sandwich
  :boiler    => icons.gauge
  :fuse      => icons.zap
  :pigeons   => icons.bird
  :squirrel  => icons.squirrel
  :bell      => icons.bell
  :clock     => icons.history
  :goldfish  => icons.fish
  :leak      => icons.droplets
  :keys      => icons.key_round
  :sprout    => icons.sprout
  :register  => icons.rat
  :cable     => icons.wifi_off
}
