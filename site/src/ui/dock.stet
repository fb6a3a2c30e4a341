// The controls under the picture: the whole street's on the left, and the selected house's beside
// them.
import widgets/tabs
import ../rules/street { Light }
import ./controls { Picker, Slider }
import ./editor
import ./household_tab { HouseholdTab }
import ./layout_tabs { BaysTab, FloorsTab }
import ./lineup { Lineup }
import ./part_tabs { FinishTab, PartsTab, WindowsTab }
import ./selection { Tab }
import ./thumbnails { SkySwatch }
import ./words { meters }

pub view Dock() {
  <div class="dock">
    <StreetControls/>
    <section class="house-controls" aria-label="House {selection.position + 1}">
      <Lineup/>
      <div class="house-bar">
        <h2>"House {selection.position + 1}"</h2>
        <tabs.Tabs
          id="dock-tabs"
          aria-label="What to change"
          items={Tab.all}
          selected={selection.tab}
          on.select={selection.open_tab(value)}
        >
          view label(tab) { {tab.label} }
        </tabs.Tabs>
      </div>
      <tabs.Panel id="dock-tabs" class="tab-page tab-{selection.tab.name}">
        match selection.tab {
          :bays => <BaysTab/>
          :floors => <FloorsTab/>
          :parts => <PartsTab/>
          :windows => <WindowsTab/>
          :finish => <FinishTab/>
          :households => <HouseholdTab/>
        }
      </tabs.Panel>
    </section>
  </div>
}

view StreetControls() {
  street = editor.street

  <section class="street-controls" aria-label="Whole street">
    <Slider
      control={:length}
      label="Street length"
      reading={meters(street.length())}
      amount={street.length()}
      least={street.shortest()}
      most={street.longest()}
      step={10}
    />
    <Slider
      control={:age}
      label="Age"
      reading={words.age(street.age)}
      amount={street.age}
      least={0}
      most={100}
    />
    <Slider
      control={:neighborliness}
      label="Neighborliness"
      reading={words.neighborliness(street.neighborliness)}
      amount={street.neighborliness}
      least={0}
      most={100}
    />
    <Picker
      legend="Light"
      group="light"
      choices={Light.all}
      chosen={street.light}
      label={it => it.label}
      on.pick={editor.change(it => it.light = value)}
    >
      view picture(light) { <SkySwatch light={light}/> }
    </Picker>
  </section>
}
