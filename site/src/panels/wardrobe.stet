// The shoes, floors and bags that a member of the family can be heard with.
import ../household { Member }
import ../picture/person { ShoeIcon }
import ../setting { Bag, Floor, Setting, Shoes }

// With no shoes chosen, each member wears their own.
pub data Choice { shoes: Shoes? = none, floor: Floor = :wood, bag: Bag = :nothing }

pub fn Choice.setting_for(self, member: Member) -> Setting {
  Setting { shoes: @shoes else member.usual_shoes, floor: @floor, bag: @bag }
}

pub view Wardrobe(choice: Choice, on.choose: Choice) {
  <div class="wardrobe">
    <p class="note">"Change the noise as you like. The rhythm never moves."</p>
    <div class="options" role="group" aria-label="Shoes">
      <span>"Shoes"</span>
      <Option
        is_chosen={choice.shoes is none}
        on.click={on.choose(Choice { ..choice, shoes: none })}
      >
        "Own"
      </Option>
      for shoes in Shoes.all {
        <Option
          is_chosen={choice.shoes == shoes}
          aria-label={shoes.label}
          title={shoes.label}
          on.click={on.choose(Choice { ..choice, shoes })}
        >
          <ShoeIcon shoes={shoes}/>
        </Option>
      }
    </div>
    <div class="options" role="group" aria-label="Floor">
      <span>"Floor"</span>
      for floor in Floor.all {
        <Option is_chosen={choice.floor == floor} on.click={on.choose(Choice { ..choice, floor })}>
          {floor.label}
        </Option>
      }
    </div>
    <div class="options" role="group" aria-label="Bag">
      <span>"Bag"</span>
      for bag in Bag.all {
        <Option is_chosen={choice.bag == bag} on.click={on.choose(Choice { ..choice, bag })}>
          {bag.label}
        </Option>
      }
    </div>
  </div>
}

view Option(is_chosen: Bool, children: view(), ...button) {
  <button class="plain tile option" aria-pressed={is_chosen} ...>children()</button>
}
