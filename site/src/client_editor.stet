// Where a senior adds a fictional client to a test, afresh or from another test, or edits one.
//
// The files in client_editor/ are parts, and not modules, because Stet keeps a form's unsaved
// typing under the name of its module's style sheet. A new name would stop that being put back.
import editing { Draft }
import router
import ../../share/eligibility { Condition, Rule }
import ../../share/limits { can_reverse }
import ../../share/wording
import ../../src/clients { Copied, Details, Fact, Source }
import ../../src/tests
import ./changed_conditions { fit_new_client, trim_copied, trim_saved_client }
import ./layout { Field, Shell }
import ./worked_answer { StuckFacts }

part client_editor/new_client
part client_editor/copy_client
part client_editor/edit_client
part client_editor/fields
