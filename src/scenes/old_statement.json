{"text":"The club's agent recorded the place as a crossroads with one lane each way, where traffic drives on the left.\nThis is the member's account of movements and contact. It makes no finding about responsibility.\nLeft and right are as seen from the driving seat of the vehicle that's named.\nA sentence marked [Inferred] wasn't said by the member. It's the only possibility that fits their answers, among the lane movements of this layout.\n\nThe member's vehicle came from the road to the west.\nThe member's vehicle was going straight on.\nAt the moment of contact, the member's vehicle was moving forward.\nThe member's vehicle was touched on its front.\n[Inferred] Seen from the member's vehicle as it neared the junction, the other vehicle came from the road ahead.\n[Inferred] The member's vehicle was bound for the road to the east.\nThe member's vehicle started from the single lane on its own side of the road.\n[Inferred] The member's vehicle was bound for the single lane on its own side of the road.\nThe member's vehicle was touched before the junction.\n\nThe other vehicle came from the road to the east.\nThe other vehicle was going straight on.\nAt the moment of contact, the other vehicle was moving forward.\nThe other vehicle was touched on its front.\n[Inferred] Seen from the other vehicle as it neared the junction, the member's vehicle came from the road ahead.\n[Inferred] The other vehicle was bound for the road to the west.\n[Inferred] The other vehicle started from the oncoming side of the road.\n[Inferred] The other vehicle was bound for the oncoming side of the road.\n[Inferred] The other vehicle was touched after the junction.\n\nThe diagram is inferred too. It shows one position that fits the answers, isn't measured, and settles nothing that isn't known above.","lines":[{"question":"member.from","basis":"stated","values":["west"],"text":"The member's vehicle came from the road to the west."},{"question":"member.manoeuvre","basis":"stated","values":["going_straight"],"text":"The member's vehicle was going straight on."},{"question":"member.motion","basis":"stated","values":["forward"],"text":"At the moment of contact, the member's vehicle was moving forward."},{"question":"member.touched","basis":"stated","values":["front"],"text":"The member's vehicle was touched on its front."},{"question":"member.other_side","basis":"inferred","values":["ahead"],"text":"[Inferred] Seen from the member's vehicle as it neared the junction, the other vehicle came from the road ahead."},{"question":"member.to","basis":"inferred","values":["east"],"text":"[Inferred] The member's vehicle was bound for the road to the east."},{"question":"member.lane","basis":"stated","values":["own_side"],"text":"The member's vehicle started from the single lane on its own side of the road."},{"question":"member.next_lane","basis":"inferred","values":["own_side"],"text":"[Inferred] The member's vehicle was bound for the single lane on its own side of the road."},{"question":"member.place","basis":"stated","values":["before_junction"],"text":"The member's vehicle was touched before the junction."},{"question":"other.from","basis":"stated","values":["east"],"text":"The other vehicle came from the road to the east."},{"question":"other.manoeuvre","basis":"stated","values":["going_straight"],"text":"The other vehicle was going straight on."},{"question":"other.motion","basis":"stated","values":["forward"],"text":"At the moment of contact, the other vehicle was moving forward."},{"question":"other.touched","basis":"stated","values":["front"],"text":"The other vehicle was touched on its front."},{"question":"other.other_side","basis":"inferred","values":["ahead"],"text":"[Inferred] Seen from the other vehicle as it neared the junction, the member's vehicle came from the road ahead."},{"question":"other.to","basis":"inferred","values":["west"],"text":"[Inferred] The other vehicle was bound for the road to the west."},{"question":"other.lane","basis":"inferred","values":["oncoming_side"],"text":"[Inferred] The other vehicle started from the oncoming side of the road."},{"question":"other.next_lane","basis":"inferred","values":["oncoming_side"],"text":"[Inferred] The other vehicle was bound for the oncoming side of the road."},{"question":"other.place","basis":"inferred","values":["after_junction"],"text":"[Inferred] The other vehicle was touched after the junction."}],"diagram":{"junction":[{"x":-360,"y":360},{"x":360,"y":360},{"x":360,"y":-360},{"x":-360,"y":-360}],"island_radius":null,"roads":[{"id":"north","centre_line":[{"x":0,"y":360},{"x":0,"y":1440}],"lanes_each_way":1,"width":720},{"id":"east","centre_line":[{"x":360,"y":0},{"x":1440,"y":0}],"lanes_each_way":1,"width":720},{"id":"south","centre_line":[{"x":0,"y":-360},{"x":0,"y":-1440}],"lanes_each_way":1,"width":720},{"id":"west","centre_line":[{"x":-360,"y":0},{"x":-1440,"y":0}],"lanes_each_way":1,"width":720}],"sketch":{"contact":{"x":-540,"y":180},"member":{"centre":{"x":-760,"y":180},"heading":90,"outline":[{"x":-540,"y":270},{"x":-540,"y":90},{"x":-980,"y":90},{"x":-980,"y":270}],"path":[{"x":-900,"y":180},{"x":900,"y":180}]},"other":{"centre":{"x":-320,"y":180},"heading":270,"outline":[{"x":-540,"y":90},{"x":-540,"y":270},{"x":-100,"y":270},{"x":-100,"y":90}],"path":[{"x":900,"y":180},{"x":-900,"y":180}]}}}}
