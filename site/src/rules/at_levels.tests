import ./explorer { Stop }
import ./surveyor { survey_street }

// If this fails, his sign no longer needs its second line.
test "no play could bring the goat through Hatters' Cross if a hat went past Tabby Tse" {
  var barbers = hatters_cross.street.chairs.map(it => it.barber)
  barbers[1] = Barber("Tabby Tse", [(:coat, :cat)])
  surveys = survey_street(Street.parse(hatters_cross_plan, barbers))
  endings = surveys.values().flat_map(it => it.leads_to.keys().filter(stop => stop.has_arrived))
  expect endings == [Stop { word: :cat, chair: none, has_arrived: true }]
}
