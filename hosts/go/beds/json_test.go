package beds

import (
	"encoding/json"
	"strings"
	"testing"
)

func save(t *testing.T, value any) string {
	t.Helper()
	text, err := json.Marshal(value)
	if err != nil {
		t.Fatal(err)
	}
	return string(text)
}

func load[T any](t *testing.T, text string) (value T) {
	t.Helper()
	if err := json.Unmarshal([]byte(text), &value); err != nil {
		t.Fatal(err)
	}
	return value
}

func TestASavedRoomIsStillKeptForItsGroup(t *testing.T) {
	plan := oneDay([]Room{{Beds: 1, Restriction: Only(0)}}, patient(0, 1, 9999))
	expect(t, save(t, plan.Wards[0].Rooms[0].Restriction), `{"Only":0}`)
	for _, plan := range []Plan{plan, load[Plan](t, save(t, plan))} {
		expect(t, run(t, plan).Journeys[0], Journey{Wait: Wait{WaitRoomRestriction: day}})
	}
}

func TestASavedRoomIsStillMixed(t *testing.T) {
	plan := oneDay([]Room{{Beds: 2, Restriction: Mixed()}}, patient(0, 0, 9999), patient(0, 1, 9999))
	expect(t, save(t, plan.Wards[0].Rooms[0].Restriction), `"mixed"`)
	for _, plan := range []Plan{plan, load[Plan](t, save(t, plan))} {
		first, second := 10, 20
		journeys := run(t, plan).Journeys
		expect(t, []*int{journeys[0].Admitted, journeys[1].Admitted}, []*int{&first, &second})
	}
}

func TestARoomTakesOneGroupUnlessItsJSONSaysOtherwise(t *testing.T) {
	expect(t, save(t, OneGroup()), `"one group"`)
	for text, want := range map[string]Restriction{
		`{}`:                                 OneGroup(),
		`{"Restriction":null}`:               OneGroup(),
		`{"Restriction":"one group"}`:        OneGroup(),
		`{"Restriction":"mi\u0078ed"}`:       Mixed(),
		`{"Restriction":{"Only":-7}}`:        Only(-7),
		`{"Restriction": { "Only" :  3  } }`: Only(3),
	} {
		expect(t, load[Room](t, text).Restriction, want)
	}
}

func TestLoadingReplacesTheRestrictionThatARoomHad(t *testing.T) {
	for text, want := range map[string]Restriction{`null`: OneGroup(), `"one group"`: OneGroup(), `"mixed"`: Mixed()} {
		room := Room{Restriction: Only(3)}
		expect(t, json.Unmarshal([]byte(`{"Restriction":`+text+`}`), &room), nil)
		expect(t, room.Restriction, want)
	}
}

func TestAnyOtherRestrictionFailsToLoad(t *testing.T) {
	for _, text := range []string{
		`{}`, `"women"`, `3`, `{"Only":null}`, `{"Only":1.5}`, `{"Only":1,"Mixed":true}`,
		`""`, `"Mixed"`, `true`, `[]`, `["Only",1]`, `{"only":1}`, `{"Only":"1"}`, `{"Only":[1]}`,
		`{"Only":1,"Only":2}`, `{"Only":9223372036854775808}`, `1e999`,
	} {
		var plan Plan
		err := json.Unmarshal([]byte(`{"Wards":[{"Rooms":[{"Restriction":`+text+`}]}]}`), &plan)
		if err == nil || !strings.Contains(err.Error(), "restriction") {
			t.Errorf("%s gave the error %v", text, err)
		}
	}
}
