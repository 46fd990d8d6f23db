// A small, realistic register, for the scenes that read figures back and for screenshots.
import ./crew { Actor, hire }

// Returns Léa, who is the quality lead, and then Anne, Bruno, Chloé and Étienne.
pub fn programme() -> (Actor, Actor, Actor, Actor, Actor) {
  lea = hire("lea", "Léa Marchand", :lead)
  (anne, bruno) = (hire("anne", "Anne Roux"), hire("bruno", "Bruno Keita"))
  (chloe, etienne) = (hire("chloe", "Chloé Vidal"), hire("etienne", "Étienne Faure"))

  lea.list("SYS-1", [bruno, chloe, lea], title: "Warn the crew of an approaching stall")
  lea.list("HLR-9", [anne, bruno, chloe], "SYS-1", "Trigger the stick shaker at the threshold")
  lea.list("HLR-10", [bruno, chloe, etienne], "SYS-1", "Vote among three angle-of-attack probes")
  lea.list("LLR-21", [anne, chloe, etienne], "HLR-9", "Schedule the threshold by flap position")
  lea.list("TC-101", [bruno, chloe], "HLR-9", "Shaker onset in the clean configuration")
  lea.list("TC-102", [anne, bruno, lea], "HLR-10", "One probe frozen during the climb")
  lea.list("TC-103", [chloe], "HLR-10", "Voting with two probes")

  anne.sign_on("SYS-1")
  lea.approve("SYS-1", "Consistent with CS 25.207.")
  bruno.approve("HLR-9", "Traces to SYS-1, and can be verified on the rig.")
  bruno.sign_on("HLR-9")
  chloe.object("HLR-9", "The threshold has no tolerance, and no hysteresis is given.")
  etienne.sign_on("HLR-10")
  chloe.approve("HLR-10")
  lea.retire("TC-103")
  (lea, anne, bruno, chloe, etienne)
}
