// Small pieces that several screens draw.
import avatar
import icons { Icon }
import ../rules/duties { Occasion }
import ../rules/kitchen { Tenant }

pub view TenantMark(tenant: Tenant) {
  <avatar.Avatar name={tenant.name} class="mark tenant-{tenant.color}" aria-hidden="true"/>
}

pub view TenantName(tenant: Tenant) {
  <span class="tenant-name tenant-{tenant.color}">{tenant.name}</span>
}

pub view OccasionIcon(occasion: Occasion) {
  match occasion {
    :handover => <Icon name={icons.arrow_right}/>
    :allergen => <Icon name={icons.wheat_off}/>
    :closing => <Icon name={icons.moon}/>
    :deep => <Icon name={icons.sparkles}/>
  }
}

pub view OccasionTag(occasion: Occasion) {
  <span class="occasion occasion-{occasion.name}">
    <OccasionIcon occasion={occasion}/>
    {occasion.label}
  </span>
}

pub view LetGo() { <span class="badge">"Let go"</span> }

pub view Empty(title: Str, children: view()) {
  <div class="nothing"><Icon name={icons.cooking_pot}/><h2>{title}</h2>children()</div>
}
