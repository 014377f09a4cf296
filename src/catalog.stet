// The kinds of item and the cities that a listing can name. They're fixed lists so that a want
// never misses an item over its spelling. Each is stored by name, so add to them but don't rename.
import json { Json }
import sql { Row }

pub type Category =
  | air_conditioner
  | baby_gear
  | bicycle
  | books
  | building_materials
  | camera
  | car
  | clothing
  | cooker
  | fan
  | farm_equipment
  | freezer
  | fridge
  | furniture
  | game_console
  | generator
  | inverter
  | jewelry
  | laptop
  | livestock
  | motorcycle
  | musical_instrument
  | phone
  | printer
  | sewing_machine
  | shoes
  | solar_panel
  | sound_system
  | sports_gear
  | tablet
  | television
  | tools
  | tricycle
  | washing_machine
  | watch
  | water_pump

pub Category is Json
pub Category is Row

// Abuja, the 36 state capitals and some other large cities.
pub type City =
  | aba
  | abakaliki
  | abeokuta
  | abuja
  | ado_ekiti
  | akure
  | asaba
  | awka
  | bauchi
  | benin_city
  | birnin_kebbi
  | calabar
  | damaturu
  | dutse
  | enugu
  | gombe
  | gusau
  | ibadan
  | ife
  | ikeja
  | ilorin
  | jalingo
  | jos
  | kaduna
  | kano
  | katsina
  | lafia
  | lagos
  | lokoja
  | maiduguri
  | makurdi
  | minna
  | nnewi
  | ogbomosho
  | onitsha
  | osogbo
  | owerri
  | port_harcourt
  | sokoto
  | umuahia
  | uyo
  | warri
  | yenagoa
  | yola
  | zaria

pub City is Json
pub City is Row
