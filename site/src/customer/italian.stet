// The Italian for the machine's parts, repairs, seals and final tests.
import ../parts { Part }
import ../seals { Seal }
import ../work { FinalTest }

pub data Names { part: Str, repair: Str, spare: Str, symptom: Str? }

fn Names.new(part: Str, repair: Str, spare: Str, symptom: Str? = none) -> Names {
  Names { part, repair, spare, symptom }
}

pub table names_of(part: Part) -> Names {
  :cup_tray      => Names("Scaldatazze", "Sostituzione scaldatazze", "Piano scaldatazze")
  :drip_tray     => Names("Vaschetta", "Sostituzione vaschetta", "Vaschetta con griglia")
  :tank          => Names("Serbatoio", "Sostituzione serbatoio", "Serbatoio, 3 L")
  :left_panel    => Names("Fianco sinistro", "Sostituzione fianco sinistro", "Fianco sinistro")
  :right_panel   => Names("Fianco destro", "Sostituzione fianco destro", "Fianco destro")
  :back_panel    => Names("Schienale", "Sostituzione schienale", "Schienale")
  :front_panel   => Names("Frontale", "Sostituzione frontale", "Frontale")
  :steam_pipe    => Names("Tubo vapore", "Sostituzione tubo vapore", "Tubo vapore in rame")
  :water_pipe    => Names("Tubo acqua", "Sostituzione tubo acqua", "Tubo acqua in rame")
  :group_pipes   => Names("Tubi gruppo", "Sostituzione tubi gruppo", "Kit tubi gruppo in rame")
  :feed_pipe     => Names("Tubo di carico", "Sostituzione tubo di carico", "Tubo di carico in rame")
  :shower_screen => Names("Doccetta", "Sostituzione doccetta", "Doccetta", "Si intasa e il caffè scende in modo irregolare.")
  :safety_valve  => Names("Valvola di sicurezza", "Sostituzione valvola di sicurezza", "Valvola di sicurezza, 1,8 bar", "La molla cede e sfiata vapore.")
  :vacuum_valve  => Names("Valvola antivuoto", "Sostituzione valvola antivuoto", "Valvola antivuoto", "Resta aperta e bagna il cablaggio.")
  :level_probe   => Names("Sonda di livello", "Sostituzione sonda di livello", "Sonda di livello", "Si incrosta e la caldaia si riempie troppo.")
  :gauge         => Names("Manometro", "Sostituzione manometro", "Manometro caldaia", "Si stara e non indica la pressione reale.")
  :thermostat    => Names("Termostato", "Sostituzione termostato", "Termostato di sicurezza", "Scatta in anticipo e la macchina si raffredda.")
  :pressurestat  => Names("Pressostato", "Sostituzione pressostato", "Pressostato", "I contatti si bruciano e la temperatura oscilla.")
  :control_box   => Names("Centralina", "Sostituzione centralina", "Centralina di livello", "Il relè si usura e il carico si ferma.")
  :fill_valve    => Names("Elettrovalvola", "Sostituzione elettrovalvola", "Elettrovalvola di carico", "Non chiude più e allaga la caldaia.")
  :pump          => Names("Pompa", "Sostituzione pompa", "Pompa a vibrazione, 48 W", "Diventa rumorosa e perde pressione.")
  :steam_tap     => Names("Rubinetto vapore", "Revisione rubinetto vapore", "Kit rubinetto vapore", "La sede si consuma e la lancia gocciola.")
  :water_tap     => Names("Rubinetto acqua", "Revisione rubinetto acqua", "Kit rubinetto acqua", "La sede si consuma e l’erogatore gocciola.")
  :group_head    => Names("Gruppo", "Revisione gruppo", "Kit valvole e molle gruppo", "Le valvole si consumano e la leva perde.")
  :boiler        => Names("Caldaia", "Decalcificazione caldaia", "Bagno decalcificante", "Si riempie di calcare e scalda lentamente.")
  :element       => Names("Resistenza", "Sostituzione resistenza", "Resistenza, 1400 W", "Si fessura e fa scattare il salvavita.")
}

pub table seal_name(seal: Seal) -> Str {
  :group_gasket         => "Guarnizione sottocoppa"
  :safety_washer        => "Rondella valvola di sicurezza"
  :vacuum_washer        => "Rondella valvola antivuoto"
  :probe_sleeve         => "Isolante sonda di livello"
  :gauge_olive          => "Ogiva capillare manometro"
  :pressurestat_washer  => "Rondella pressostato"
  :steam_boiler_washer  => "Rondella tubo vapore, lato caldaia"
  :steam_tap_washer     => "Rondella tubo vapore, lato rubinetto"
  :water_boiler_washer  => "Rondella tubo acqua, lato caldaia"
  :water_tap_washer     => "Rondella tubo acqua, lato rubinetto"
  :group_boiler_washers => "Kit rondelle tubi gruppo, lato caldaia"
  :group_head_washers   => "Kit rondelle tubi gruppo, lato gruppo"
  :feed_boiler_washer   => "Rondella tubo di carico, lato caldaia"
  :feed_valve_washer    => "Rondella tubo di carico, lato valvola"
  :pump_ring            => "O-ring mandata pompa"
  :flange_gasket        => "Guarnizione flangia gruppo"
  :element_gasket       => "Guarnizione resistenza"
}

pub table final_test_name(final_test: FinalTest) -> Str {
  :drained     => "Svuotamento, carico e collaudo"
  :switched_on => "Accensione e collaudo"
}
