// Edie's twelve photographs, in the order that she lived them, which is also downhill.
import ./designs { Kind }
import ./figure { Look }
import ./keepsake { Keepsake }
import ./valley { Street }

// `note` is what she wrote on the back, and `memory` is what comes back at the spot.
pub data Occasion {
  title: Text,
  year: Int,
  street: Street,
  subject: Kind,
  sitters: List<Look>,
  note: Text,
  memory: Text,
  keepsake: Keepsake,
}

pub const occasions: List<Occasion> = [
  Occasion {
    title: "Mam and me",
    year: 1935,
    street: 0,
    subject: :cottage,
    sitters: [:woman, :girl, :dog],
    note: "At our gate on Fell Road, the highest street.",
    memory: "Mam scrubbed that step every Friday, and then wouldn’t let anyone stand on it. That’s why we’re out in the road.",
    keepsake: :brush,
  },
  Occasion {
    title: "Haytime",
    year: 1937,
    street: 0,
    subject: :barn,
    sitters: [:haycock, :man, :horse, :boy],
    note: "Uncle Seth’s barn with the big arch, on Fell Road.",
    memory: "I rode home on top of the last load, and had to lie flat to get under the arch. I can smell it yet.",
    keepsake: :sickle,
  },
  Occasion {
    title: "Fetching water",
    year: 1938,
    street: 1,
    subject: :well,
    sitters: [:girl, :sheep],
    note: "The little well house, in Well Lane.",
    memory: "Two buckets, twice a day, uphill. I used to wish the water would come to us. Be careful what you wish for.",
    keepsake: :bucket,
  },
  Occasion {
    title: "Miss Ward’s class",
    year: 1940,
    street: 2,
    subject: :school,
    sitters: [:boy, :girl, :woman, :girl, :boy],
    note: "School Lane. Four tall windows, too high to see out of.",
    memory: "Tom Raine dipped my plait in the inkwell that morning. I told him I’d never speak to him as long as I lived.",
    keepsake: :inkwell,
  },
  Occasion {
    title: "New shoes for Bonny",
    year: 1942,
    street: 3,
    subject: :smithy,
    sitters: [:horse, :man, :boy],
    note: "Raine’s forge, with the wide door, in Smithy Fold.",
    memory: "It was the one warm place all winter. Tom worked the bellows. I only went to see the horse.",
    keepsake: :horseshoe,
  },
  Occasion {
    title: "Our Peggy’s wedding",
    year: 1944,
    street: 4,
    subject: :church,
    sitters: [:girl, :bride, :man, :woman],
    note: "Church Walk. You can’t miss the tower.",
    memory: "Her dress was a parachute, and the cake was cardboard with a bun underneath. Nobody ever looked lovelier.",
    keepsake: :buckle,
  },
  Occasion {
    title: "Victory tea",
    year: 1945,
    street: 5,
    subject: :cross,
    sitters: [:woman, :boy, :dog, :girl, :man],
    note: "Round the old cross, in Market Place.",
    memory: "We carried out every table in the village. Dad came up the lane with his kitbag in the middle of it, and Mam dropped the trifle.",
    keepsake: :spoon,
  },
  Occasion {
    title: "My first wages",
    year: 1948,
    street: 6,
    subject: :shop,
    sitters: [:woman, :bicycle],
    note: "The big shop window, in Post Office Row.",
    memory: "I knew every door by its letter box. It was me that took round the Water Board’s envelopes, one to each house.",
    keepsake: :bell,
  },
  Occasion {
    title: "Outside the Fleece",
    year: 1951,
    street: 7,
    subject: :inn,
    sitters: [:man, :man, :dog, :woman],
    note: "The long inn, in Fleece Yard.",
    memory: "They met here to fight the dam, and lost. Tom walked me home afterward, the long way. So I did speak to him.",
    keepsake: :tankard,
  },
  Occasion {
    title: "Tom and me",
    year: 1953,
    street: 8,
    subject: :chapel,
    sitters: [:bride, :man],
    note: "The chapel, gable to the road, in Chapel Street.",
    memory: "Ours was the last wedding. You could hear them blasting down the valley, so we sang louder.",
    keepsake: :locket,
  },
  Occasion {
    title: "The last shift",
    year: 1956,
    street: 10,
    subject: :mill,
    sitters: [:woman, :man, :woman, :man],
    note: "Mill Lane, under the big chimney.",
    memory: "When the looms stopped we could hear the river. Some of them had worked beside it forty years and never had.",
    keepsake: :shuttle,
  },
  Occasion {
    title: "Locking up",
    year: 1957,
    street: 11,
    subject: :house,
    sitters: [:woman, :pram, :man],
    note: "Our own house, on Waterside.",
    memory: "I swept the floor and locked the door, and Tom never asked me why. The key’s in the tin, love. I always thought someone might go back.",
    keepsake: :rattle,
  },
]

// What she says when her door is opened.
pub const last_word = "There. Just as I left it, and the floor still swept. You’ve brought it all home, love. No need to lock up after you."
