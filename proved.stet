// Brings the public modules together, so that the claims in lessons.stet cover all of them.

import ./lessons
import ./memory_course
