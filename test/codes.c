// Pins the numbers of refusals and reasons, which callers have compiled in.
#include <assert.h>

#include "junction.h"

static_assert(junction_BadTick_time_went_back == 0 && junction_BadTick_wrong_reading_count == 1 &&
              junction_BadTick_button_without_crosswalk == 2 && junction_BadTick_unknown_tram_phase == 3,
              "a refusal's code has changed");
static_assert(junction_Reason_start_up == 0 && junction_Reason_gap_out == 6 && junction_Reason_cut_for_tram == 9 &&
              junction_Reason_crossing_over == 13 && junction_Reason_hold_over == 14,
              "a reason's code has changed");
