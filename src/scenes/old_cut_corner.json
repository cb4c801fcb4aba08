{"text":"The club's agent recorded the place as a T-junction with one lane each way, where traffic drives on the left.\nThis is the member's account of movements and contact. It makes no finding about responsibility.\nLeft and right are as seen from the driving seat of the vehicle that's named.\nA sentence marked [Inferred] wasn't said by the member. It's the only possibility that fits their answers, among the lane movements of this layout.\nA finished change of lanes counts as having been in the new lane all along, so a vehicle that was already out overtaking counts as having started from the oncoming side. If a change was under way, even after a turn, the two lanes are those of that change.\n\nThe member's vehicle came from the road to the south.\nThe member's vehicle was making a turn to its right.\nAt the moment of contact, the member's vehicle was standing still.\nThe member's vehicle was touched on its front right corner.\n[Inferred] Seen from the member's vehicle as it neared the junction, the other vehicle came from the road on the left.\n[Inferred] The member's vehicle was bound for the road to the east.\nThe member's vehicle started from the single lane on its own side of the road.\nThe member's vehicle was bound for the single lane on its own side of the road.\n[Inferred] The member's vehicle was touched in the junction.\n\nThe other vehicle came from the road to the west.\nThe other vehicle was making a turn to its right.\nAt the moment of contact, the other vehicle was moving forward.\nThe other vehicle was touched on its front right corner.\n[Inferred] Seen from the other vehicle as it neared the junction, the member's vehicle came from the road on the right.\n[Inferred] The other vehicle was bound for the road to the south.\nThe other vehicle started from the single lane on its own side of the road.\nThe other vehicle was bound for the single lane on its own side of the road.\n[Inferred] The other vehicle was touched in the junction.\n\nThe diagram is inferred too. It shows one position that fits the answers, isn't measured, and settles nothing that isn't known above.","lines":[{"question":"member.from","basis":"stated","values":["south"],"text":"The member's vehicle came from the road to the south."},{"question":"member.manoeuvre","basis":"stated","values":["turning_right"],"text":"The member's vehicle was making a turn to its right."},{"question":"member.motion","basis":"stated","values":["stopped"],"text":"At the moment of contact, the member's vehicle was standing still."},{"question":"member.touched","basis":"stated","values":["front_right"],"text":"The member's vehicle was touched on its front right corner."},{"question":"member.other_side","basis":"inferred","values":["left"],"text":"[Inferred] Seen from the member's vehicle as it neared the junction, the other vehicle came from the road on the left."},{"question":"member.to","basis":"inferred","values":["east"],"text":"[Inferred] The member's vehicle was bound for the road to the east."},{"question":"member.lane","basis":"stated","values":["own_side"],"text":"The member's vehicle started from the single lane on its own side of the road."},{"question":"member.next_lane","basis":"stated","values":["own_side"],"text":"The member's vehicle was bound for the single lane on its own side of the road."},{"question":"member.place","basis":"inferred","values":["in_junction"],"text":"[Inferred] The member's vehicle was touched in the junction."},{"question":"other.from","basis":"stated","values":["west"],"text":"The other vehicle came from the road to the west."},{"question":"other.manoeuvre","basis":"stated","values":["turning_right"],"text":"The other vehicle was making a turn to its right."},{"question":"other.motion","basis":"stated","values":["forward"],"text":"At the moment of contact, the other vehicle was moving forward."},{"question":"other.touched","basis":"stated","values":["front_right"],"text":"The other vehicle was touched on its front right corner."},{"question":"other.other_side","basis":"inferred","values":["right"],"text":"[Inferred] Seen from the other vehicle as it neared the junction, the member's vehicle came from the road on the right."},{"question":"other.to","basis":"inferred","values":["south"],"text":"[Inferred] The other vehicle was bound for the road to the south."},{"question":"other.lane","basis":"stated","values":["own_side"],"text":"The other vehicle started from the single lane on its own side of the road."},{"question":"other.next_lane","basis":"stated","values":["own_side"],"text":"The other vehicle was bound for the single lane on its own side of the road."},{"question":"other.place","basis":"inferred","values":["in_junction"],"text":"[Inferred] The other vehicle was touched in the junction."}],"diagram":{"junction":[{"x":-360,"y":360},{"x":360,"y":360},{"x":360,"y":-360},{"x":-360,"y":-360}],"island_radius":null,"roads":[{"id":"east","centre_line":[{"x":360,"y":0},{"x":1440,"y":0}],"lanes_each_way":1,"width":720},{"id":"south","centre_line":[{"x":0,"y":-360},{"x":0,"y":-1440}],"lanes_each_way":1,"width":720},{"id":"west","centre_line":[{"x":-360,"y":0},{"x":-1440,"y":0}],"lanes_each_way":1,"width":720}],"sketch":{"contact":{"x":0,"y":0},"member":{"centre":{"x":-219,"y":-92},"heading":45,"outline":[{"x":-127,"y":127},{"x":0,"y":0},{"x":-311,"y":-311},{"x":-438,"y":-184}],"path":[{"x":-180,"y":-900},{"x":-180,"y":-180},{"x":180,"y":180},{"x":900,"y":180}]},"other":{"centre":{"x":-92,"y":219},"heading":135,"outline":[{"x":127,"y":127},{"x":0,"y":0},{"x":-311,"y":311},{"x":-184,"y":438}],"path":[{"x":-900,"y":180},{"x":-180,"y":180},{"x":180,"y":-180},{"x":180,"y":-900}]}}}}
