{"farm":"Crabtree Hill Orchard","products":[{"id":1,"name":"Apples","sales":14000,"blend":{"added":[]}},{"id":2,"name":"Sweet cider","sales":8000,"blend":{"added":[]}},{"id":3,"name":"Apple butter","sales":2500,"blend":{"added":[{"kind":"crop","name":"pears","percent":30}]}},{"id":4,"name":"Peaches","sales":4500,"blend":{"added":[]}},{"id":5,"name":"Sour cherries","sales":3500,"blend":{"added":[]}},{"id":6,"name":"Sweet corn","sales":6000,"blend":{"added":[]}},{"id":7,"name":"Cheddar","sales":3000,"blend":{"added":[]}},{"id":8,"name":"Maple syrup","sales":2500,"blend":{"added":[]}},{"id":9,"name":"Apple pies","sales":4000,"blend":{"added":[]}}],"answers":[[{"subject":{"product":1},"question":"route"},{"choice":"grown"}],[{"subject":{"product":1},"question":"harvest"},{"choice":"from_crop"}],[{"subject":{"product":1},"question":"crop_name"},{"name":"apples"}],[{"subject":{"crop":"apple"},"question":"land"},{"choice":"own_land"}],[{"subject":{"crop":"apple"},"question":"tending"},{"choice":"own_work"}],[{"subject":{"crop":"apple"},"question":"top_up"},{"choice":"no_top_up"}],[{"subject":{"product":2},"question":"route"},{"choice":"made"}],[{"subject":{"product":2},"question":"process"},{"choice":"pressed"}],[{"subject":{"product":3},"question":"route"},{"choice":"made"}],[{"subject":{"product":3},"question":"process"},{"choice":"cooked"}],[{"subject":{"product":3},"question":"kitchen"},{"choice":"home_kitchen"}],[{"subject":{"product":3},"question":"crop_name"},{"name":"apples"}],[{"subject":{"product":4},"question":"route"},{"choice":"grown"}],[{"subject":{"product":4},"question":"harvest"},{"choice":"from_crop"}],[{"subject":{"product":4},"question":"crop_name"},{"name":"peaches"}],[{"subject":{"crop":"peach"},"question":"land"},{"choice":"leased_land"}],[{"subject":{"crop":"peach"},"question":"tending"},{"choice":"own_work"}],[{"subject":{"product":5},"question":"route"},{"choice":"grown"}],[{"subject":{"product":5},"question":"harvest"},{"choice":"from_crop"}],[{"subject":{"product":5},"question":"crop_name"},{"name":"cherries"}],[{"subject":{"crop":"cherri"},"question":"land"},{"choice":"leased_land"}],[{"subject":{"crop":"cherri"},"question":"tending"},{"choice":"owners_work"}],[{"subject":{"crop":"cherri"},"question":"landowner_name"},{"name":"Voss Farm"}],[{"subject":{"business":"voss farm"},"question":"distance"},{"number":9}],[{"subject":{"product":6},"question":"route"},{"choice":"bought"}],[{"subject":{"product":6},"question":"seller"},{"choice":"farm"}],[{"subject":{"product":6},"question":"farm_name"},{"name":"Dunmore Farm"}],[{"subject":{"business":"dunmore farm"},"question":"distance"},{"number":14}],[{"subject":{"product":7},"question":"route"},{"choice":"made"}],[{"subject":{"product":7},"question":"process"},{"choice":"cultured"}],[{"subject":{"product":7},"question":"creamery"},{"choice":"own_creamery"}],[{"subject":{"product":7},"question":"milk_name"},{"name":"cows"}],[{"subject":{"product":8},"question":"route"},{"choice":"bought"}],[{"subject":{"product":8},"question":"seller"},{"choice":"wholesaler"}],[{"subject":{"product":9},"question":"route"},{"choice":"made"}],[{"subject":{"product":9},"question":"process"},{"choice":"cooked"}],[{"subject":{"product":9},"question":"kitchen"},{"choice":"home_kitchen"}],[{"subject":{"product":9},"question":"crop_name"},{"name":"apples"}],[{"subject":{"crop":"pear"},"question":"land"},{"choice":"other_land"}],[{"subject":{"crop":"pear"},"question":"seller"},{"choice":"farm"}],[{"subject":{"crop":"pear"},"question":"farm_name"},{"name":"Voss Farm"}]],"received":["farm_map","lease","home_kitchen_permit","dairy_license","growers_letter"],"next_id":10}