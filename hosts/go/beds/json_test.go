package beds

import (
	"encoding/json"
	"math/rand"
	"reflect"
	"strings"
	"testing"
)

func save(t *testing.T, value any) string {
	t.Helper()
	text, err := json.Marshal(value)
	if err != nil {
		t.Fatal(err)
	}
	return string(text)
}

func load[T any](t *testing.T, text string) (value T) {
	t.Helper()
	if err := json.Unmarshal([]byte(text), &value); err != nil {
		t.Fatal(err)
	}
	return value
}

func TestASavedRoomIsStillKeptForItsGroup(t *testing.T) {
	// This is the group most easily lost in saving, since it looks like no group at all.
	const groupZero = 0
	plan := oneDay([]Room{{Beds: 1, Restriction: Only(groupZero)}}, patient(0, men, 9999))
	expect(t, save(t, plan.Wards[0].Rooms[0].Restriction), `{"Only":0}`)
	for _, plan := range []Plan{plan, load[Plan](t, save(t, plan))} {
		expect(t, run(t, plan).Journeys[0], Journey{Wait: Wait{WaitRoomRestriction: day}})
	}
}

func TestASavedRoomIsStillMixed(t *testing.T) {
	plan := oneDay([]Room{{Beds: 2, Restriction: Mixed()}}, patient(0, women, 9999), patient(0, men, 9999))
	expect(t, save(t, plan.Wards[0].Rooms[0].Restriction), `"mixed"`)
	for _, plan := range []Plan{plan, load[Plan](t, save(t, plan))} {
		first, second := 10, 20
		journeys := run(t, plan).Journeys
		expect(t, []*int{journeys[0].Admitted, journeys[1].Admitted}, []*int{&first, &second})
	}
}

func TestARoomTakesOneGroupUnlessItsJSONSaysOtherwise(t *testing.T) {
	expect(t, save(t, OneGroup()), `"one group"`)
	for text, want := range map[string]Restriction{
		`{}`:                                 OneGroup(),
		`{"Restriction":null}`:               OneGroup(),
		`{"Restriction":"one group"}`:        OneGroup(),
		`{"Restriction":"mi\u0078ed"}`:       Mixed(),
		`{"Restriction":{"Only":-7}}`:        Only(-7),
		`{"Restriction": { "Only" :  3  } }`: Only(3),
	} {
		expect(t, load[Room](t, text).Restriction, want)
	}
}

func TestLoadingReplacesTheRestrictionThatARoomHad(t *testing.T) {
	for text, want := range map[string]Restriction{`null`: OneGroup(), `"one group"`: OneGroup(), `"mixed"`: Mixed()} {
		room := Room{Restriction: Only(3)}
		expect(t, json.Unmarshal([]byte(`{"Restriction":`+text+`}`), &room), nil)
		expect(t, room.Restriction, want)
	}
}

func TestAnyOtherRestrictionFailsToLoad(t *testing.T) {
	for _, text := range []string{
		`{}`, `"women"`, `3`, `{"Only":null}`, `{"Only":1.5}`, `{"Only":1,"Mixed":true}`,
		`""`, `"Mixed"`, `true`, `[]`, `["Only",1]`, `{"only":1}`, `{"Only":"1"}`, `{"Only":[1]}`,
		`{"Only":1,"Only":2}`, `{"Only":9223372036854775808}`, `1e999`,
	} {
		var plan Plan
		err := json.Unmarshal([]byte(`{"Wards":[{"Rooms":[{"Restriction":`+text+`}]}]}`), &plan)
		if err == nil || !strings.Contains(err.Error(), "restriction") {
			t.Errorf("%s gave the error %v", text, err)
		}
	}
}

// draw fills every field of a value at random, including any field that's added later.
func draw(t *testing.T, random *rand.Rand, value reflect.Value) {
	number := int64(random.Uint64()) >> random.Intn(64)
	switch {
	case !value.CanSet():
		t.Fatalf("a private %v would be lost, unless its owner saves it and is drawn here", value.Type())
	case value.Type() == reflect.TypeFor[Restriction]():
		value.Set(reflect.ValueOf([]Restriction{OneGroup(), Mixed(), Only(int(number))}[random.Intn(3)]))
	case value.CanInt():
		value.SetInt(number)
	case value.CanUint():
		value.SetUint(uint64(number))
	case value.Kind() == reflect.Bool:
		value.SetBool(number < 0)
	case value.Kind() == reflect.Struct:
		for i := range value.NumField() {
			draw(t, random, value.Field(i))
		}
	case value.Kind() == reflect.Pointer:
		if number < 0 {
			value.Set(reflect.New(value.Type().Elem()))
			draw(t, random, value.Elem())
		}
	case value.Kind() == reflect.Array:
		for i := range value.Len() {
			draw(t, random, value.Index(i))
		}
	case value.Kind() == reflect.Slice:
		if size := random.Intn(5) - 1; size >= 0 {
			value.Set(reflect.MakeSlice(value.Type(), size, size))
			for i := range size {
				draw(t, random, value.Index(i))
			}
		}
	default:
		t.Fatalf("nothing draws a %v", value.Type())
	}
}

func expectEveryFieldToSurvive[T any](t *testing.T) {
	for seed := range int64(500) {
		var value T
		draw(t, rand.New(rand.NewSource(seed)), reflect.ValueOf(&value).Elem())
		if loaded := load[T](t, save(t, value)); !reflect.DeepEqual(loaded, value) {
			t.Fatalf("with seed %d, %+v was loaded as %+v", seed, value, loaded)
		}
	}
}

func TestEveryFieldOfAPlanSurvives(t *testing.T)   { expectEveryFieldToSurvive[Plan](t) }
func TestEveryFieldOfAReportSurvives(t *testing.T) { expectEveryFieldToSurvive[Report](t) }

func TestASavedPlanGivesTheSameReport(t *testing.T) {
	for seed := range int64(200) {
		random := rand.New(rand.NewSource(seed))
		plan := oneDay([]Room{{Beds: 1}, {Beds: 2, Escalation: &Escalation{Trigger: 60, Length: 120}}}, inBed(0, 0, 0))
		plan.Seed = int64(random.Uint64())
		plan.Wards[0].Habit = Habit{Rounds: []int{300, 900}, Delays: []int{0, 45, 200}}
		for range 4 {
			from := random.Intn(day)
			plan.Wards[0].Rooms = append(plan.Wards[0].Rooms, Room{
				Beds:        1 + random.Intn(3),
				Restriction: []Restriction{OneGroup(), Mixed(), Only(women), Only(men)}[random.Intn(4)],
				Closures:    []Period{{From: from, Until: from + random.Intn(200)}},
			})
		}
		for range 20 {
			arrival := patient(random.Intn(day), []int{women, men}[random.Intn(2)], 1+random.Intn(400))
			arrival.Isolated = random.Intn(5) == 0
			plan.Arrivals = append(plan.Arrivals, arrival)
		}
		if !reflect.DeepEqual(run(t, load[Plan](t, save(t, plan))), run(t, plan)) {
			t.Fatalf("with seed %d, the report changed", seed)
		}
	}
}
