#include "lib/funnel.h"

// The header also defines each of these types as a macro for itself, which cgo then finds
// inconsistent from one Go file to the next.
#undef funnel_Str
#undef funnel_Text
#undef funnel_TextList
#undef funnel_StepList
#undef funnel_EventSlice
#undef funnel_MomentSlice
#undef funnel_IntList
#undef funnel_MomentList
#undef funnel_StepReportList
